pole,east,north
,4275.49,7531.86
,4821.42,7671.26
,4070.98,7392.06
,4423.97,7590.59
,4234.96,7292.89
3,5280.87,7873.93
,4349.98,7559.74
,4371.14,7503.51
,4575.25,7643.50
,4050.48,7448.25
,5047.30,7754.93
,4500.26,7615.76
,4521.14,7559.44
,4800.49,7727.33
,5176.44,7867.30
,4650.48,7671.57
,4972.54,7727.22
,5197.42,7810.93
,4702.20,7530.72
,4384.95,7348.89
2,3988.60,7441.37
,4422.66,7362.82
,4200.38,7504.00
,4221.21,7447.92
,4876.66,7755.65
,4746.26,7643.02
,4596.12,7587.65
,4725.16,7699.51
,4897.51,7699.05
,4309.96,7320.63
,5122.40,7782.99
,4145.92,7419.91
,4951.43,7783.48
,5026.47,7811.28
,4347.38,7334.91
,4272.48,7306.97
,4445.95,7531.40
,4124.95,7476.04
1,4019.96,7357.05
,4671.41,7615.03
