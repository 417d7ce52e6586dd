seed,snails,tournament,mutations,size_cost,generation,champion_ticks,champion_working,champion_junk,stable_working,stable_junk,prefer_small
3,60,2,1,1,0,6622,1,6,138,385,1
3,60,2,1,1,1,6622,1,6,129,303,1
3,60,2,1,1,2,6622,1,6,138,291,1
3,60,2,1,1,3,6622,1,6,137,302,1
3,60,2,1,1,4,6622,1,6,148,337,1
3,60,2,1,1,5,6622,1,6,101,327,1
3,60,2,1,1,6,6562,2,4,93,335,1
3,60,2,1,1,7,6562,2,4,121,370,1
3,60,2,1,1,8,6562,2,4,117,368,1
3,60,2,1,1,9,6562,2,4,120,438,1
3,60,2,1,1,10,6562,2,4,110,373,1
3,60,2,1,1,11,6562,2,4,87,453,1
3,60,2,1,1,12,6562,2,4,111,466,1
3,60,2,1,1,13,6562,2,4,142,554,1
3,60,2,1,1,14,6562,2,4,104,458,1
3,60,2,1,1,15,6562,2,4,106,439,1
3,60,2,1,1,16,6562,2,4,127,423,1
3,60,2,1,1,17,6514,3,4,168,502,1
3,60,2,1,1,18,6514,3,4,146,498,1
3,60,2,1,1,19,5867,2,10,155,504,1
3,60,2,1,1,20,5867,2,10,165,572,1
3,60,2,1,1,21,5867,2,10,183,660,1
3,60,2,1,1,22,5867,2,10,188,662,1
3,60,2,1,1,23,5867,2,10,179,692,1
3,60,2,1,1,24,5867,2,10,183,596,1
3,60,2,1,1,25,5867,2,10,186,678,1
3,60,2,1,1,26,5867,2,10,156,674,1
3,60,2,1,1,27,5867,2,10,141,680,1
3,60,2,1,1,28,5560,3,10,153,740,1
3,60,2,1,1,29,5560,3,10,168,661,1
3,60,2,1,1,30,5560,3,10,177,602,1
3,60,2,1,1,31,5560,3,10,170,626,1
3,60,2,1,1,32,5560,3,10,171,685,1
3,60,2,1,1,33,5560,3,10,188,600,1
3,60,2,1,1,34,5541,5,11,172,648,1
3,60,2,1,1,35,5541,5,11,210,655,1
3,60,2,1,1,36,5541,5,11,238,655,1
3,60,2,1,1,37,5541,5,11,219,729,1
3,60,2,1,1,38,5541,5,11,217,714,1
3,60,2,1,1,39,5115,2,10,238,676,1
3,60,2,1,1,40,5115,2,10,191,669,1
