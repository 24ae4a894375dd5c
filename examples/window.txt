# A flat frame, which a carpenter could build.
    o-------o
   /       /
  /   .   /
 /       /
o-------o
