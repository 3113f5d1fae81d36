# A short run with two of the reactors. Lines that start with # are comments.
2027-01-07T09:00:00+01:00 flow 1 in=50 out=30.8
2027-01-07T09:00:00+01:00 flow 2 in=50 out=28.4
2027-01-07T09:00:00+01:00 valve 1
2027-01-07T09:08:00+01:00 sample 1
2027-01-07T09:10:00+01:00 valve 2

# This result comes while the valve is on reactor 2, but its sample was reactor 1's.
2027-01-07T09:15:00+01:00 result 1 CO2=6.49 CH4=18.70 CO=0.70

# This sample is drawn before the pipe is flushed, so it counts for nobody.
2027-01-07T09:11:00+01:00 sample 2
2027-01-07T09:18:00+01:00 result 2 CO2=5.61 CH4=20.95 CO=0.52

2027-01-07T09:18:00+01:00 sample 3
2027-01-07T09:20:00+01:00 valve off
2027-01-07T09:25:00+01:00 result 3 CO2=4.23 CH4=23.70 CO=0.25

2027-01-07T10:00:00+01:00 flow 1 in=50 out=31.6
2027-01-07T10:00:00+01:00 valve 1
2027-01-07T10:08:00+01:00 sample 4
2027-01-07T10:10:00+01:00 valve 2
2027-01-07T10:15:00+01:00 result 4 CO2=7.09 CH4=17.45 CO=0.75
2027-01-07T10:18:00+01:00 sample 5
2027-01-07T10:20:00+01:00 valve off
2027-01-07T10:25:00+01:00 result 5 CO2=4.35 CH4=23.51 CO=0.27

# A tenth of sample 6's carbon is missing, so it's shown but shapes no trend.
2027-01-07T11:00:00+01:00 flow 1 in=50 out=32.3
2027-01-07T11:00:00+01:00 valve 1
2027-01-07T11:08:00+01:00 sample 6
2027-01-07T11:10:00+01:00 valve 2
2027-01-07T11:15:00+01:00 result 6 CO2=6.90 CH4=14.70 CO=0.70
2027-01-07T11:18:00+01:00 sample 7
2027-01-07T11:20:00+01:00 valve off
2027-01-07T11:25:00+01:00 result 7 CO2=4.52 CH4=23.40 CO=0.28

2027-01-07T12:00:00+01:00 flow 1 in=50 out=33.0
2027-01-07T12:00:00+01:00 valve 1
2027-01-07T12:08:00+01:00 sample 8
2027-01-07T12:10:00+01:00 valve 2
2027-01-07T12:15:00+01:00 result 8 CO2=8.17 CH4=15.27 CO=0.84
2027-01-07T12:18:00+01:00 sample 9
