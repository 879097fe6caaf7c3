animal,time,x,y
elk-7,2026-05-01T06:00:00Z,0,120
elk-7,2026-05-01T07:00:00Z,40.25,180
elk-7,2026-05-01T08:00:00Z,130,140
elk-7,2026-05-01T09:00:00Z,210,160
elk-7,2026-05-01T11:00:00Z,310,150
elk-7,2026-05-01T17:00:00Z,305,170
elk-7,2026-05-01T17:30:00Z,250,200
wolf-2,2026-05-01T06:15:00Z,530.5,150
wolf-2,2026-05-01T06:45:00Z,490,140
wolf-2,2026-05-01T07:15:00Z,310,390
