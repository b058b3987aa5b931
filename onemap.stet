// A boundary file from which any region can be drawn at any detail.

pub module
