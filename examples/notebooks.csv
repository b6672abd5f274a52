id,notebook,position
milk,home,1024
plan,work,1024
tea,home,2048
call,work,1024
