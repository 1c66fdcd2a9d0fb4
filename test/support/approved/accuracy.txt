times 2bf71f0f9e356903
over c2495a1fecf20bd6
real_over 6fd65e326e99c351
reciprocal b6a82ec956ed70ec
polar 149e87ab1572c0dd
from_polar ab935985b06ecf4b
sqrt a711be5c7c810598
exp c9ac7011763cdeb1
ln 1806d186e8a44d7a
sin 8a62175b9df6540d
cos 947ff0a7a1977c26
tan 82f01c304a10de20
sinh 4363b5703bede423
cosh e81d86fd09d417b6
tanh b0c6a5c307a482cb
asin 2b63995d65b57432
acos 1ed6b2159c4960ec
atan 2d6fc39a844887b8
asinh 4ea996f6fc422383
acosh dbc5144293be7c13
atanh 591187015b61f2b9
powi 861a9600b522ec99
powf 0614a87a2673d3dc
pow 1172af7f3e136a95
root 5cf2381c0ff73679
degrees cdea6305571ac6b4
from_degrees 697811f92bf96407
