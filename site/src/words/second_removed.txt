ENROLED ENROLING MISLEADED
