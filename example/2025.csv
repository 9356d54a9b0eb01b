pole,east,north
1,4148.78,7265.36
2,4117.96,7349.92
3,5411.35,7772.82
,4200.01,7300.06
,4275.04,7327.40
,4350.48,7354.83
,4425.86,7382.08
,4500.74,7409.35
,4575.71,7436.75
,4651.07,7464.25
,4726.22,7491.88
,4801.65,7518.71
,4876.65,7546.19
,4951.61,7573.76
,5026.99,7600.69
,5102.19,7628.32
,5177.10,7655.48
,5252.36,7683.02
,5327.55,7710.46
,4179.88,7356.41
,4254.52,7383.64
,4330.09,7411.08
,4405.34,7438.40
,4480.00,7465.75
,4555.23,7493.07
,4630.59,7520.67
,4705.75,7547.88
,4781.11,7575.43
,4855.95,7602.82
,4931.06,7629.96
,5006.55,7657.39
,5081.47,7684.73
,5156.71,7711.95
,5231.68,7739.53
,5306.94,7766.93
,4345.36,7193.27
,4383.00,7206.99
,4420.53,7220.44
,4458.01,7234.40
,4495.67,7248.13
,4533.46,7261.79
