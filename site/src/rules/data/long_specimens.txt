red: be-rr-y lo-ll-y lo-rr-y pe-pp-er po-pp-y ri-bb-on ro-ck-et wa-ll-et

orange: ba-sk-et bu-rg-er ca-rr-ot cu-rr-y fi-dd-le gi-ng-er je-st-er ki-pp-er ki-tt-en mu-ff-in
orange: pu-ff-in wa-ff-le

yellow: ba-ng-le ba-rl-ey bu-ck-le bu-tt-er ca-nd-y co-rn-et di-gg-er go-bl-et ho-rn-et lo-ck-et
yellow: ra-tt-le

green: bo-tt-le fe-nn-el ga-rd-en ho-ll-y ju-ng-le le-nt-il ma-rr-ow ne-tt-le pa-rr-ot pi-ck-le
green: tu-rt-le va-ll-ey we-ll-y wi-ll-ow

teal: bu-ck-et fe-rr-y gu-pp-y ke-tt-le mi-nn-ow pa-dd-le pu-dd-le ru-dd-er ta-nk-er

blue: bo-nn-et bu-tt-on co-ll-ar ja-ck-et ju-mp-er mi-tt-en mu-ss-el po-ck-et po-rt-er si-ng-er
blue: wi-nd-ow

purple: je-ll-y jo-ck-ey si-st-er su-lt-an te-mp-le tu-rn-ip

pink: be-ll-y bu-nn-y di-nn-er fi-ng-er mo-th-er na-nn-y su-pp-er tu-mm-y

brown: ba-rr-el ca-tt-le co-ff-ee do-nk-ey fa-lc-on fa-rm-er fe-rr-et hu-nt-er ke-nn-el la-dd-er
brown: ma-ll-et mo-nk-ey mu-tt-on po-tt-er pu-pp-y ra-bb-it sa-nd-al to-ff-ee tu-rk-ey wa-ln-ut

gray: ba-dg-er ca-nn-on ca-st-le ce-ll-ar da-gg-er fu-nn-el gu-tt-er ha-mm-er he-lm-et lo-ck-er
gray: ma-gn-et pe-bb-le ro-bb-er si-ck-le tu-rr-et

white: ba-rb-er ca-rt-on ga-nd-er ga-nn-et ma-gg-ot mi-ll-er pa-ck-et pi-ll-ar
