expect Way.all.map(way => way.chance(51)) == [51, 63, 67, 76]
expect Way.all.map(way => way.chance(32)) == [32, 49, 55, 66]
expect Way.all.map(way => way.chance(70)) == [70, 78, 80, 85]
expect Way.all.map(way => way.chance(1)) == [1, 26, 34, 51]
expect Way.all.map(way => way.chance(99)) == [99, 99, 99, 99]
