event-id,timestamp,individual-local-identifier,utm-easting,utm-northing,x
1,2026-05-01 06:00:20.000,elk-7,511945.50401883994,4869965.122348435,0.2
2,2026-05-01 07:00:47.000,elk-7,,,0.1
3,2026-05-01 08:00:05.000,elk-7,512010.2371564123,4870020.9000000004,0.4
4,2026-05-01 09:00:11.000,elk-7,NA,NA,0.3
5,2026-05-01 10:00:02.000,elk-7,512400.1234567891,4870000.5,0.9
,,,,,
