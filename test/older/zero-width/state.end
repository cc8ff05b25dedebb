
1437701228 13281 25 2 4970
