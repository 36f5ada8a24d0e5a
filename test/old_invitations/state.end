
2250278785 11581 18 2 5251
