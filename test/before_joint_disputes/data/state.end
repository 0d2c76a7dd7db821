
1072546867 14634 33 2 5584
