id,position,key
milk,1024,e
bread,2048,k
tea,3072,q
rice,4096,w
jam,2560,
