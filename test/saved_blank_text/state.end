
1823065073 13244 16 2 5298
