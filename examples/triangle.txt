# The Penrose triangle.
    o
   / \
  /   \
 /     \
o-------o
