converter,for,accepts,gives,count
6 V step-down,headlight +,20-72,6,1
