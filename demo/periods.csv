kind,player,start,end
outage,,2027-01-04T06:00:00Z,2027-01-04T12:00:00Z
leave,dee,2027-01-03T00:00:00Z,2027-01-05T00:00:00Z
