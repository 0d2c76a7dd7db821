
1200004752 12910 32 2 5071
