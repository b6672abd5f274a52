id,position
milk,1024
bread,1024.0000000000009
tea,2048
rice,2048
