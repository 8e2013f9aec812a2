session,step,time
ann,cart,2027-01-05T09:00:00Z
bo,cart,2027-01-05T09:00:20Z
ann,address,2027-01-05T09:01:00Z
bo,payment,2027-01-05T09:01:10Z
ann,payment,2027-01-05T09:02:00Z
bo,address,2027-01-05T09:02:30Z
ann,done,2027-01-05T09:03:00Z
bo,done,2027-01-05T09:03:30Z
cy,cart,2027-01-05T09:04:00Z
di,cart,2027-01-05T09:04:10Z
cy,address,2027-01-05T09:05:00Z
cy,payment,2027-01-05T09:06:00Z
cy,payment,2027-01-05T09:07:00Z
cy,done,2027-01-05T09:08:00Z
