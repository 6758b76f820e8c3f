
3256000238 7271 18 2 4991
