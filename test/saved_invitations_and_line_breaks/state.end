
2963319704 11837 14 2 5769
