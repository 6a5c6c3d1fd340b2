
1244749225 3964 22 2 2010
