
4177840254 12714 21 2 9068
