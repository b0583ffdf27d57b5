
3479277495 5777 18 2 4801
