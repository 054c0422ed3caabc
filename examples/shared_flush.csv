period,payer,own work,in servers,switches,interrupts,flushes,total,after exit,amount
1,ann,0,0,1500,0,0,1500,0,0.15
1,bob,10000,0,1500,0,0,11500,0,1.72
1,declared overhead,,,,,,0,,
1,held at close,,,,,,0,,
1,busy cycles,,,,,,13000,,
2,declared overhead,,,,,,0,,
2,held at close,,,,,,8500,,
2,busy cycles,,,,,,8500,,
3,ann,0,0,0,1843,10414,12257,12257,1.22
3,bob,0,0,1500,2457,13886,17843,0,2.68
3,declared overhead,,,,,,0,,
3,held at close,,,,,,0,,
3,busy cycles,,,,,,21600,,
