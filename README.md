# onemap

A boundary file that stores shared borders once, with their points ranked by importance, so that any region can be drawn at any detail by reading only what's needed.
