id,position,key
milk,1024,e
bread,2048,k
tea,3072,q
rice,0,w
