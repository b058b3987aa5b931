# A guide to the code

onemap.stet, in the folder above, has all the calls that a program can make. Each file here begins with what it's for, and x.tests tests x.stet. The file format is at the top of index.stet and tree.stet.

## Packing

| Step | Modules |
|-|-|
| 1. Set each ring's repeated points aside. | cleaning |
| 2. Survey the map, a band at a time, for junctions and missing points. | borders, with bands, junctions and missing_check |
| 3. Cut the rings at their junctions, and keep each border once. | borders |
| 4. Refuse a map that has a missing point. `add_missing_points` uses the same search. | missing_points |
| 5. Rank each border's points. | ranking, with farthest |
| 6. Encode each border's tree in bits. | tree, in its part encoding |
| 7. Find the cycles that have to keep their direction. | cycles, with group, sheet, faces and plane |
| 8. Rerank the borders of those that might not. | reranking, with removal, chain and hulls |
| 9. Meanwhile, mark the rings that can be specks. | specks, with nesting |
| 10. Write the index, and then the trees by layer. | writing, which also runs steps 5 to 9 |

workload divides a step among the cores.

## Drawing

| Step | Modules |
|-|-|
| 1. Open the file, and read its index. | reader, with source, opening, shelving and index |
| 2. Look up the names. | request, which also runs the steps below |
| 3. For an outer edge, find the sides around the group. | group |
| 4. Settle the speck size and where the drawing stops. | settling, with asking, fitting and cutoff |
| 5. Leave out the specks. | selection for outlines, and group for an edge |
| 6. Read the chunks that are needed, and find where a budget runs out. | reader and budget |
| 7. Decode the borders, and join them into rings. | tracing, with request's part batching and tree's part decoding |

For a large request for outlines as they were packed, restoring does steps 6 and 7 in waves. shapes has the types and the small geometry that everything shares.

## Proofs and plain versions

drawing and refining say what a file's drawing is, for claims to use, and promises proves the spec's rules about that. Lemmas and longer definitions are in proofs/. The plain*.tests files are slow, obvious versions of the package, and tests/judge.tests checks a drawing knowing only the map. All of these are kept apart from the code that they check, even where they look like it, so that one slip can't change both.

## Words

| Word | What it means |
|-|-|
| Ring | One closed outline. It's a `CleanRing` without its repeats, a `Circuit` once it's cut into sides, a `Route` in an open file's index, and a `Walk` when it's taken with its district on its left. |
| Border | A line from one junction to the next, which is stored once. |
| Side | One ring's use of a border. To **turn** a side is to follow it the other way, and **twins** are two sides that cancel in a group's edge. |
| Missing point | A point that one ring has on a shared edge and its neighbor doesn't. A `Miss` says where. |
| Band | An upright slice of the map. A **strip** is a thin district. |
| Rank | The tolerance below which a point is needed. A **pinned** point is always drawn. |
| Bend, node | A border's inner point, when it's ranked and when it's encoded. |
| Layer, chunk | A layer has the ranks within a factor of two, and a chunk is one border's nodes in one layer. |
| Cycle | A ring, a lobe of one, a gap between districts or a face, which mustn't go flat or turn over. A **face** is a piece that the borders cut the plane into. |
| Detail, goal, cutoff | What a request asks for, what that's settled to before anything is read, and where the drawing stops. |
| As packed | With every point, and each ring's own start and repeats. Full detail is that with no speck size. |
