
1642536841 19592 34 2 5042
