/* The two names stay on one line if they can. */
.link-ends { display: inline-block }

/* A stray mark of direction in a name can break out of a bdi, but not out of a block. */
bdi { display: inline-block }
