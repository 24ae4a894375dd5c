# One span of a bridge. Repeat it with --gap 0.
    o-------o
   / \     / \
  /   \   /   \
 /     \ /     \
o-------o-------o
