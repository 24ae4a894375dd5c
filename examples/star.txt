# Two triangles woven through each other. Where beams cross, the one that's drawn is on top.
      o
     / \
o---/-------o
 \ /     \ /
  \   .   \
 / \     / \
o-------/---o
     \ /
      o
