½™)×AJ9ÃjªL9Q^j_
JxH~¤õŒV§T
FsÆ+„