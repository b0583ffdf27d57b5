
2905436949 5001 21 2 3764
