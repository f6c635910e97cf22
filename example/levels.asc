ncols 48
nrows 40
xllcorner 640000
yllcorner 6380000
cellsize 100
NODATA_value -9999
403.9 403.8 403.6 403.4 403.2 403.1 402.9 402.8 402.6 402.4 402.2 402.1 401.9 401.8 401.6 401.4 401.2 401.1 400.9 400.8 400.6 400.4 400.2 400.1 399.9 399.8 399.6 399.4 399.2 399.1 398.9 398.8 398.6 398.4 398.2 398.1 397.9 397.8 397.6 397.4 397.2 397.1 396.9 396.8 396.6 396.4 396.2 396.1
403.9 403.8 403.6 403.4 403.2 403.1 402.9 402.8 402.6 402.4 402.2 402.1 401.9 401.8 401.6 401.4 401.2 401.1 400.9 400.8 400.6 400.4 400.2 400.1 399.9 399.8 399.6 399.4 399.2 399.1 398.9 398.8 398.6 398.4 398.2 398.1 397.9 397.8 397.6 397.4 397.2 397.1 396.9 396.8 396.6 396.4 396.2 396.1
403.9 403.8 403.6 403.4 403.2 403.1 402.9 402.8 402.6 402.4 402.2 402.1 401.9 401.8 401.6 401.4 401.2 401.1 400.9 400.8 400.6 400.4 400.2 400.1 399.9 399.8 399.6 399.4 399.2 399.1 398.9 398.8 398.6 398.4 398.2 398.1 397.9 397.8 397.6 397.4 397.2 397.1 396.9 396.8 396.6 396.4 396.2 396.1
403.9 403.8 403.6 403.4 403.2 403.1 402.9 402.8 402.6 402.4 402.2 402.1 401.9 401.8 401.6 401.4 401.2 401.1 400.9 400.8 400.6 400.4 400.2 400.1 399.9 399.8 399.6 399.4 399.2 399.1 398.9 398.8 398.6 398.4 398.2 398.1 397.9 397.8 397.6 397.4 397.2 397.1 396.9 396.8 396.6 396.4 396.2 396.1
403.9 403.8 403.6 403.4 403.2 403.1 402.9 402.8 402.6 402.4 402.2 402.1 401.9 401.8 401.6 401.4 401.2 401.1 400.9 400.8 400.6 400.4 400.2 400.1 399.9 399.8 399.6 399.4 399.2 399.1 398.9 398.8 398.6 398.4 398.2 398.1 397.9 397.8 397.6 397.4 397.2 397.1 396.9 396.8 396.6 396.4 396.2 396.1
403.9 403.8 403.6 403.4 403.2 403.1 402.9 402.8 402.6 402.4 402.2 402.1 401.9 401.8 401.6 401.4 401.2 401.1 400.9 400.8 400.6 400.4 400.2 400.1 399.9 399.8 399.6 399.4 399.2 399.1 398.9 398.8 398.6 398.4 398.2 398.1 397.9 397.8 397.6 397.4 397.2 397.1 396.9 396.8 396.6 396.4 396.2 396.1
403.9 403.8 403.6 403.4 403.2 403.1 402.9 402.8 402.6 402.4 402.2 402.1 401.9 401.8 401.6 401.4 401.2 401.1 400.9 400.8 400.6 400.4 400.2 400.1 399.9 399.8 399.6 399.4 399.2 399.1 398.9 398.8 398.6 398.4 398.2 398.1 397.9 397.8 397.6 397.4 397.2 397.1 396.9 396.8 396.6 396.4 396.2 396.1
403.9 403.8 403.6 403.4 403.2 403.1 402.9 402.8 402.6 402.4 402.2 402.1 401.9 401.8 401.6 401.4 401.2 401.1 400.9 400.8 400.6 400.4 400.2 400.1 399.9 399.8 399.6 399.4 399.2 399.1 398.9 398.8 398.6 398.4 398.2 398.1 397.9 397.8 397.6 397.4 397.2 397.1 396.9 396.8 396.6 396.4 396.2 396.1
403.9 403.8 403.6 403.4 403.2 403.1 402.9 402.8 402.6 402.4 402.2 402.1 401.9 401.8 401.6 401.4 401.2 401.1 400.9 400.8 400.6 400.4 400.2 400.1 399.9 399.8 399.6 399.4 399.2 399.1 398.9 398.8 398.6 398.4 398.2 398.1 397.9 397.8 397.6 397.4 397.2 397.1 396.9 396.8 396.6 396.4 396.2 396.1
403.9 403.8 403.6 403.4 403.2 403.1 402.9 402.8 402.6 402.4 402.2 402.1 401.9 401.8 401.6 401.4 401.2 401.1 400.9 400.8 400.6 400.4 400.2 400.1 399.9 399.8 399.6 399.4 399.2 399.1 398.9 398.8 398.6 398.4 398.2 398.1 397.9 397.8 397.6 397.4 397.2 397.1 396.9 396.8 396.6 396.4 396.2 396.1
403.9 403.8 403.6 403.4 403.2 403.1 402.9 402.8 402.6 402.4 402.2 402.1 401.9 401.8 401.6 401.4 401.2 401.1 400.9 400.8 400.6 400.4 400.2 400.1 399.9 399.8 399.6 399.4 399.2 399.1 398.9 398.8 398.6 398.4 398.2 398.1 397.9 397.8 397.6 397.4 397.2 397.1 396.9 396.8 396.6 396.4 396.2 396.1
403.9 403.8 403.6 403.4 403.2 403.1 402.9 402.8 402.6 402.4 402.2 402.1 401.9 401.8 401.6 401.4 401.2 401.1 400.9 400.8 400.6 400.4 400.2 400.1 399.9 399.8 399.6 399.4 399.2 399.1 398.9 398.8 398.6 398.4 398.2 398.1 397.9 397.8 397.6 397.4 397.2 397.1 396.9 396.8 396.6 396.4 396.2 396.1
403.9 403.8 403.6 403.4 403.2 403.1 402.9 402.8 402.6 402.4 402.2 402.1 401.9 401.8 401.6 401.4 401.2 401.1 400.9 400.8 400.6 400.4 400.2 400.1 399.9 399.8 399.6 399.4 399.2 399.1 398.9 398.8 398.6 398.4 398.2 398.1 397.9 397.8 397.6 397.4 397.2 397.1 396.9 396.8 396.6 396.4 396.2 396.1
403.9 403.8 403.6 403.4 403.2 403.1 402.9 402.8 402.6 402.4 402.2 402.1 401.9 401.8 401.6 401.4 401.2 401.1 400.9 400.8 400.6 400.4 400.2 400.1 399.9 399.8 399.6 399.4 399.2 399.1 398.9 398.8 398.6 398.4 398.2 398.1 397.9 397.8 397.6 397.4 397.2 397.1 396.9 396.8 396.6 396.4 396.2 396.1
403.9 403.8 403.6 403.4 403.2 403.1 402.9 402.8 402.6 402.4 402.2 402.1 401.9 401.8 401.6 401.4 401.2 401.1 400.9 400.8 400.6 400.4 400.2 400.1 399.9 399.8 399.6 399.4 399.2 399.1 398.9 398.8 398.6 398.4 398.2 398.1 397.9 397.8 397.6 397.4 397.2 397.1 396.9 396.8 396.6 396.4 396.2 396.1
403.9 403.8 403.6 403.4 403.2 403.1 402.9 402.8 402.6 402.4 402.2 402.1 401.9 401.8 401.6 401.4 401.2 401.1 400.9 400.8 400.6 400.4 400.2 400.1 399.9 399.8 399.6 399.4 399.2 399.1 398.9 398.8 398.6 398.4 398.2 398.1 397.9 397.8 397.6 397.4 397.2 397.1 396.9 396.8 396.6 396.4 396.2 396.1
403.9 403.8 403.6 403.4 403.2 403.1 402.9 402.8 402.6 402.4 402.2 402.1 401.9 401.8 401.6 401.4 401.2 401.1 400.9 400.8 400.6 400.4 400.2 400.1 399.9 399.8 399.6 399.4 399.2 399.1 398.9 398.8 398.6 398.4 398.2 398.1 397.9 397.8 397.6 397.4 397.2 397.1 396.9 396.8 396.6 396.4 396.2 396.1
403.9 403.8 403.6 403.4 403.2 403.1 402.9 402.8 402.6 402.4 402.2 402.1 401.9 401.8 401.6 401.4 401.2 401.1 400.9 400.8 400.6 400.4 400.2 400.1 399.9 399.8 399.6 399.4 399.2 399.1 398.9 398.8 398.6 398.4 398.2 398.1 397.9 397.8 397.6 397.4 397.2 397.1 396.9 396.8 396.6 396.4 396.2 396.1
403.9 403.8 403.6 403.4 403.2 403.1 402.9 402.8 402.6 402.4 402.2 402.1 401.9 401.8 401.6 401.4 401.2 401.1 400.9 400.8 400.6 400.4 400.2 400.1 399.9 399.8 399.6 399.4 399.2 399.1 398.9 398.8 398.6 398.4 398.2 398.1 397.9 397.8 397.6 397.4 397.2 397.1 396.9 396.8 396.6 396.4 396.2 396.1
403.9 403.8 403.6 403.4 403.2 403.1 402.9 402.8 402.6 402.4 402.2 402.1 401.9 401.8 401.6 401.4 401.2 401.1 400.9 400.8 400.6 400.4 400.2 400.1 399.9 399.8 399.6 399.4 399.2 399.1 398.9 398.8 398.6 398.4 398.2 398.1 397.9 397.8 397.6 397.4 397.2 397.1 396.9 396.8 396.6 396.4 396.2 396.1
403.9 403.8 403.6 403.4 403.2 403.1 402.9 402.8 402.6 402.4 402.2 402.1 401.9 401.8 401.6 401.4 401.2 401.1 400.9 400.8 400.6 400.4 400.2 400.1 399.9 399.8 399.6 399.4 399.2 399.1 398.9 398.8 398.6 398.4 398.2 398.1 397.9 397.8 397.6 397.4 397.2 397.1 396.9 396.8 396.6 396.4 396.2 396.1
403.9 403.8 403.6 403.4 403.2 403.1 402.9 402.8 402.6 402.4 402.2 402.1 401.9 401.8 401.6 401.4 401.2 401.1 400.9 400.8 400.6 400.4 400.2 400.1 399.9 399.8 399.6 399.4 399.2 399.1 398.9 398.8 398.6 398.4 398.2 398.1 397.9 397.8 397.6 397.4 397.2 397.1 396.9 396.8 396.6 396.4 396.2 396.1
403.9 403.8 403.6 403.4 403.2 403.1 402.9 402.8 402.6 402.4 402.2 402.1 401.9 401.8 401.6 401.4 401.2 401.1 400.9 400.8 400.6 400.4 400.2 400.1 399.9 399.8 399.6 399.4 399.2 399.1 398.9 398.8 398.6 398.4 398.2 398.1 397.9 397.8 397.6 397.4 397.2 397.1 396.9 396.8 396.6 396.4 396.2 396.1
403.9 403.8 403.6 403.4 403.2 403.1 402.9 402.8 402.6 402.4 402.2 402.1 401.9 401.8 401.6 401.4 401.2 401.1 400.9 400.8 400.6 400.4 400.2 400.1 399.9 399.8 399.6 399.4 399.2 399.1 398.9 398.8 398.6 398.4 398.2 398.1 397.9 397.8 397.6 397.4 397.2 397.1 396.9 396.8 396.6 396.4 396.2 396.1
403.9 403.8 403.6 403.4 403.2 403.1 402.9 402.8 402.6 402.4 402.2 402.1 401.9 401.8 401.6 401.4 401.2 401.1 400.9 400.8 400.6 400.4 400.2 400.1 399.9 399.8 399.6 399.4 399.2 399.1 398.9 398.8 398.6 398.4 398.2 398.1 397.9 397.8 397.6 397.4 397.2 397.1 396.9 396.8 396.6 396.4 396.2 396.1
403.9 403.8 403.6 403.4 403.2 403.1 402.9 402.8 402.6 402.4 402.2 402.1 401.9 401.8 401.6 401.4 401.2 401.1 400.9 400.8 400.6 400.4 400.2 400.1 399.9 399.8 399.6 399.4 399.2 399.1 398.9 398.8 398.6 398.4 398.2 398.1 397.9 397.8 397.6 397.4 397.2 397.1 396.9 396.8 396.6 396.4 396.2 396.1
403.9 403.8 403.6 403.4 403.2 403.1 402.9 402.8 402.6 402.4 402.2 402.1 401.9 401.8 401.6 401.4 401.2 401.1 400.9 400.8 400.6 400.4 400.2 400.1 399.9 399.8 399.6 399.4 399.2 399.1 398.9 398.8 398.6 398.4 398.2 398.1 397.9 397.8 397.6 397.4 397.2 397.1 396.9 396.8 396.6 396.4 396.2 396.1
403.9 403.8 403.6 403.4 403.2 403.1 402.9 402.8 402.6 402.4 402.2 402.1 401.9 401.8 401.6 401.4 401.2 401.1 400.9 400.8 400.6 400.4 400.2 400.1 399.9 399.8 399.6 399.4 399.2 399.1 398.9 398.8 398.6 398.4 398.2 398.1 397.9 397.8 397.6 397.4 397.2 397.1 396.9 396.8 396.6 396.4 396.2 396.1
403.9 403.8 403.6 403.4 403.2 403.1 402.9 402.8 402.6 402.4 402.2 402.1 401.9 401.8 401.6 401.4 401.2 401.1 400.9 400.8 400.6 400.4 400.2 400.1 399.9 399.8 399.6 399.4 399.2 399.1 398.9 398.8 398.6 398.4 398.2 398.1 397.9 397.8 397.6 397.4 397.2 397.1 396.9 396.8 396.6 396.4 396.2 396.1
403.9 403.8 403.6 403.4 403.2 403.1 402.9 402.8 402.6 402.4 402.2 402.1 401.9 401.8 401.6 401.4 401.2 401.1 400.9 400.8 400.6 400.4 400.2 400.1 399.9 399.8 399.6 399.4 399.2 399.1 398.9 398.8 398.6 398.4 398.2 398.1 397.9 397.8 397.6 397.4 397.2 397.1 396.9 396.8 396.6 396.4 396.2 396.1
403.9 403.8 403.6 403.4 403.2 403.1 402.9 402.8 402.6 402.4 402.2 402.1 401.9 401.8 401.6 401.4 401.2 401.1 400.9 400.8 400.6 400.4 400.2 400.1 399.9 399.8 399.6 399.4 399.2 399.1 398.9 398.8 398.6 398.4 398.2 398.1 397.9 397.8 397.6 397.4 397.2 397.1 396.9 396.8 396.6 396.4 396.2 396.1
403.9 403.8 403.6 403.4 403.2 403.1 402.9 402.8 402.6 402.4 402.2 402.1 401.9 401.8 401.6 401.4 401.2 401.1 400.9 400.8 400.6 400.4 400.2 400.1 399.9 399.8 399.6 399.4 399.2 399.1 398.9 398.8 398.6 398.4 398.2 398.1 397.9 397.8 397.6 397.4 397.2 397.1 396.9 396.8 396.6 396.4 396.2 396.1
403.9 403.8 403.6 403.4 403.2 403.1 402.9 402.8 402.6 402.4 402.2 402.1 401.9 401.8 401.6 401.4 401.2 401.1 400.9 400.8 400.6 400.4 400.2 400.1 399.9 399.8 399.6 399.4 399.2 399.1 398.9 398.8 398.6 398.4 398.2 398.1 397.9 397.8 397.6 397.4 397.2 397.1 396.9 396.8 396.6 396.4 396.2 396.1
403.9 403.8 403.6 403.4 403.2 403.1 402.9 402.8 402.6 402.4 402.2 402.1 401.9 401.8 401.6 401.4 401.2 401.1 400.9 400.8 400.6 400.4 400.2 400.1 399.9 399.8 399.6 399.4 399.2 399.1 398.9 398.8 398.6 398.4 398.2 398.1 397.9 397.8 397.6 397.4 397.2 397.1 396.9 396.8 396.6 396.4 396.2 396.1
403.9 403.8 403.6 403.4 403.2 403.1 402.9 402.8 402.6 402.4 402.2 402.1 401.9 401.8 401.6 401.4 401.2 401.1 400.9 400.8 400.6 400.4 400.2 400.1 399.9 399.8 399.6 399.4 399.2 399.1 398.9 398.8 398.6 398.4 398.2 398.1 397.9 397.8 397.6 397.4 397.2 397.1 396.9 396.8 396.6 396.4 396.2 396.1
403.9 403.8 403.6 403.4 403.2 403.1 402.9 402.8 402.6 402.4 402.2 402.1 401.9 401.8 401.6 401.4 401.2 401.1 400.9 400.8 400.6 400.4 400.2 400.1 399.9 399.8 399.6 399.4 399.2 399.1 398.9 398.8 398.6 398.4 398.2 398.1 397.9 397.8 397.6 397.4 397.2 397.1 396.9 396.8 396.6 396.4 396.2 396.1
403.9 403.8 403.6 403.4 403.2 403.1 402.9 402.8 402.6 402.4 402.2 402.1 401.9 401.8 401.6 401.4 401.2 401.1 400.9 400.8 400.6 400.4 400.2 400.1 399.9 399.8 399.6 399.4 399.2 399.1 398.9 398.8 398.6 398.4 398.2 398.1 397.9 397.8 397.6 397.4 397.2 397.1 396.9 396.8 396.6 396.4 396.2 396.1
403.9 403.8 403.6 403.4 403.2 403.1 402.9 402.8 402.6 402.4 402.2 402.1 401.9 401.8 401.6 401.4 401.2 401.1 400.9 400.8 400.6 400.4 400.2 400.1 399.9 399.8 399.6 399.4 399.2 399.1 398.9 398.8 398.6 398.4 398.2 398.1 397.9 397.8 397.6 397.4 397.2 397.1 396.9 396.8 396.6 396.4 396.2 396.1
403.9 403.8 403.6 403.4 403.2 403.1 402.9 402.8 402.6 402.4 402.2 402.1 401.9 401.8 401.6 401.4 401.2 401.1 400.9 400.8 400.6 400.4 400.2 400.1 399.9 399.8 399.6 399.4 399.2 399.1 398.9 398.8 398.6 398.4 398.2 398.1 397.9 397.8 397.6 397.4 397.2 397.1 396.9 396.8 396.6 396.4 396.2 396.1
403.9 403.8 403.6 403.4 403.2 403.1 402.9 402.8 402.6 402.4 402.2 402.1 401.9 401.8 401.6 401.4 401.2 401.1 400.9 400.8 400.6 400.4 400.2 400.1 399.9 399.8 399.6 399.4 399.2 399.1 398.9 398.8 398.6 398.4 398.2 398.1 397.9 397.8 397.6 397.4 397.2 397.1 396.9 396.8 396.6 396.4 396.2 396.1
