
4019556006 12474 18 2 9069
