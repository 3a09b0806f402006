module floorarea

go 1.24
