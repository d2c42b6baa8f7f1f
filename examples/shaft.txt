# A 25 mm shaft with three lobes, measured off center.
angle radius
0 12.5430
30 12.5241
60 12.4961
90 12.4736
120 12.4603
150 12.4535
180 12.4575
210 12.4775
240 12.5050
270 12.5259
300 12.5381
330 12.5454
