sqrt f6f6c19d80216827
exp df6286b6d85eabd2
ln 9db29cf899c050f5
sin 5a3c7f28772852dc
cos 4e83eda9d4b6ece7
tan f2282b28dff1fa75
sinh 2565622c2864a5a7
cosh adcd63ef223aef8a
tanh 15a2d954dcbc2cee
asin 2e97aabcc11996b3
acos 0af7b9ee0922a653
atan 4ed31e4a6edaa3b1
asinh 12a23a91201daeb1
acosh 2a6bb6b6905a8a7d
atanh 95b8c37691c8c827
