anmv avt avttn avttne avttre cbba cbbs cbea chffl cnagl cnxv crei crpxre cvff encr fcnm fcvp fcvpx
frk fung funt fuvg fyhg fynt gbffre gheq gjng gvg gvgf gvggl jbc jbt jnax jnaxre juber jvyyl obbo
ohttre ovgpu pbba pbpx penc phag phz puvax qlxr qnexl qnexrl qvpx qvyqb shpx shpxre shx snaal snt
snttbg snttrg tbbx tvzc ubaxl ubeal ubzb wnc wrj wvmm xvxr
pyvg lvq cevpx obbat urro zbat gneq fxnax chor fuvgr phpx phaal pbbpu xhag pubnq pubqr phzzre phzzl
phagl qvys snttvg snttl snc srpx srpxre syvq shpxra shpxva shpxl shk tvys tvzcl uror ubaxrl wnccl
xbpx xbbpu xbba xhz zvys zbatl cvffre cvffl cbbir cbeal funeg fcnpx fcvx gnvt gebba gjhag int jnaxl
jvttre
