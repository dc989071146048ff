cabinet 35: m-i-ll r-o-ck cr-a-b
cabinet 41: g-u-ll h-a-m m-ou-se
cabinet 70: h-e-dge b-u-ll w-i-g
cabinet 89: p-i-g s-a-ck b-e-ll
cabinet 91: c-u-p r-o-ll b-i-b
cabinet 112: m-u-le b-a-th d-o-g
cabinet 138: p-a-n h-ai-l n-e-ck
cabinet 145: p-i-ne l-a-ke b-o-x
cabinet 164: br-ea-d h-a-m l-o-g
cabinet 184: w-a-ll p-i-g b-u-n
cabinet 187: h-u-t d-o-g r-a-ke
cabinet 201: w-a-ll c-o-mb b-u-n
cabinet 204: b-a-rn d-o-g h-i-ll
cabinet 207: b-u-n f-oo-t sh-e-d
cabinet 214: r-oo-t b-a-g p-i-ke
cabinet 219: r-ee-d w-i-ng t-oo-th
cabinet 240: h-a-nd s-o-ck m-ou-se
cabinet 243: b-u-ll t-i-n s-ee-d
cabinet 253: t-a-rt b-ea-r h-o-rn
cabinet 255: b-u-n d-o-g c-a-sk
cabinet 256: h-a-nd m-i-ll b-u-n
cabinet 263: b-u-sh st-a-g s-ee-d
cabinet 264: s-a-w m-o-le k-i-te
cabinet 286: b-u-ll p-a-n m-o-le
cabinet 293: m-i-ll p-ai-l h-oo-d
cabinet 311: b-u-sh r-oo-t cr-ee-k
cabinet 338: w-i-g b-u-ll h-a-nd
cabinet 350: h-a-ll b-u-n p-i-g
cabinet 359: s-a-ck p-i-ne b-u-ll
cabinet 360: l-o-g b-u-ll r-a-ke
cabinet 394: b-u-sh h-a-nd br-i-ck
cabinet 398: h-u-t b-ea-n c-a-rt
cabinet 409: p-u-mp s-o-ck r-a-t
cabinet 413: r-a-t h-oo-d f-o-rt
cabinet 443: n-o-se v-a-n h-u-t
cabinet 449: f-a-ng h-i-ll sw-o-rd
cabinet 468: s-u-n r-i-b b-ee-f
cabinet 473: p-o-t b-i-ke c-a-b
cabinet 476: m-o-nk l-i-p cr-ee-k
cabinet 477: c-a-r n-u-t r-o-se
cabinet 480: p-i-g b-u-ll h-a-t
cabinet 494: c-a-t g-u-ll h-i-p
cabinet 499: m-o-le p-i-ne st-a-g
gallery 4: s-o-ng p-i-n d-u-ne pr-a-wn
gallery 13: m-o-le b-u-ll p-i-g r-ee-f
gallery 24: h-a-y b-ea-rd c-o-w p-u-rse
gallery 32: h-oo-d c-a-t f-o-rt d-u-ne
gallery 36: m-u-le r-i-ce s-o-ck tr-ai-n
gallery 43: b-i-b r-o-ll t-a-nk m-u-le
gallery 49: st-e-w b-a-t d-ee-r p-oo-l
gallery 54: b-u-n s-a-ck t-oo-th w-ee-d
gallery 76: b-a-t r-oo-f h-i-ll cr-ee-k
gallery 112: p-a-n g-u-ll b-ea-r f-e-rn
gallery 115: p-a-n b-o-ne h-i-ll m-u-g
gallery 117: h-i-p r-o-se t-u-b c-a-sk
gallery 119: c-u-p b-oo-t r-i-ce l-o-g
gallery 154: p-a-n m-i-ll h-ai-l b-u-sh
gallery 156: h-a-ll b-oa-t p-ea-r m-o-th
gallery 161: p-a-n l-i-p b-u-ll h-ai-l
gallery 176: h-i-p l-o-g t-u-ne c-a-ke
gallery 184: st-e-w m-o-p h-a-re d-i-sh
gallery 222: c-a-rt h-o-rn b-u-n tw-i-g
gallery 229: r-o-ll p-oo-l b-ee-t sh-e-d
gallery 238: d-o-g c-u-p l-a-ke p-oo-l
gallery 252: h-oo-d w-i-ng r-o-se l-ee-k
gallery 266: r-o-ck h-a-t p-i-ke br-ea-d
gallery 269: s-o-ck h-a-re st-e-w p-i-n
gallery 287: s-u-n b-a-t p-i-g r-ee-d
gallery 290: d-u-ne h-i-ll p-o-t r-a-ke
gallery 294: p-i-ne b-u-ll r-ee-f c-o-p
gallery 297: h-a-ll l-i-p d-o-g r-oo-f
gallery 306: p-ea-r m-o-p b-a-t t-u-ne
gallery 322: b-o-ne s-u-n p-i-g h-e-dge
gallery 324: b-u-ll m-o-nk f-i-sh s-a-lt
gallery 332: c-a-n d-ee-r m-ea-t b-u-sh
gallery 340: p-i-n n-u-t b-o-ne c-a-ke
gallery 357: f-i-r h-a-ll p-o-nd b-ea-rd
gallery 366: p-ea-ch h-a-t r-i-b b-u-ll
gallery 369: s-ea-l p-o-t h-oo-d f-a-ng
gallery 372: h-a-t m-u-g b-e-ll n-o-se
gallery 374: c-a-n p-o-t b-ea-r t-oa-st
gallery 379: b-i-ke s-a-lt p-o-t h-e-n
gallery 393: b-a-t p-ea-ch l-ee-k n-e-ck
gallery 417: b-a-th r-oo-t c-o-w t-u-sk
gallery 419: d-u-ne t-i-n b-a-g c-o-p
gallery 436: h-ou-nd s-o-ck p-a-n m-i-nt
gallery 443: sp-ea-r s-ee-d h-a-t b-u-sh
gallery 469: f-oo-t cr-ee-k b-oa-r s-ea-l
gallery 489: t-i-n d-u-ne r-o-ll v-a-se
gallery 490: sh-i-n p-ea-r b-a-th m-o-p
hall 13: p-o-t gr-ai-n br-ea-d j-a-y m-u-g
hall 18: s-o-ck d-u-ke h-a-t p-ea-r ch-ee-k
hall 21: b-oa-r sp-oo-n st-o-ne m-ea-t r-ee-d
hall 23: b-u-sh p-i-g m-o-p h-ai-r c-a-ke
hall 25: m-i-nt p-o-t st-e-w b-u-n cr-a-b
hall 51: d-u-ke f-i-r p-a-n st-o-rm n-e-t
hall 52: f-i-r r-o-se c-oa-t h-ee-l p-ea-ch
hall 65: j-u-g l-a-mb b-ea-r p-o-nd h-e-dge
hall 71: n-o-se r-a-ke m-oo-n s-ee-d br-u-sh
hall 76: h-a-ll sh-e-d g-o-ng t-oa-st l-u-te
hall 77: h-u-t n-e-ck b-a-g t-oa-st br-ea-d
hall 83: br-i-de c-a-sk d-u-ne b-o-wl p-ea-ch
hall 88: r-o-ck m-ea-t ch-i-p s-ee-d h-a-ll
hall 89: b-a-rn ch-i-n t-u-ne sh-ee-p st-o-rk
hall 95: m-i-nt l-a-ke b-oo-t br-ea-d pl-u-m
hall 131: s-o-ck m-ou-se l-u-te b-e-ll ch-i-p
hall 143: r-o-ck m-i-st l-u-te b-ea-ch tr-a-m
hall 146: c-o-w b-e-lt ch-i-n h-u-t r-a-ke
hall 147: p-i-n d-u-ke s-o-ng st-ea-k c-a-p
hall 154: br-u-sh r-oo-f c-o-w sn-a-ke b-ee-t
hall 156: p-a-lm st-o-rk m-i-ll h-ou-nd sh-e-d
hall 174: c-a-pe m-o-p n-u-t h-ea-rt ch-i-n
hall 175: h-e-dge p-a-n l-o-g g-u-ll r-i-ng
hall 176: cr-a-te d-o-g j-e-t m-u-le l-ee-k
hall 177: st-e-m b-u-ll cr-a-te r-ee-d d-oo-r
hall 185: dr-i-ll h-ee-l b-ea-r p-o-nd t-u-ne
hall 188: h-a-ll p-i-ne br-ea-d b-oo-t dr-u-m
hall 192: cl-i-ff d-u-ke c-a-b b-e-ll m-o-nk
hall 198: h-o-rn st-e-w b-u-ll l-a-ke r-i-ng
hall 201: t-a-nk b-i-b c-o-rn st-e-w g-u-ll
hall 213: b-ee-t d-oo-r s-a-w l-e-g p-u-mp
hall 230: br-ea-d c-o-mb h-oo-k r-i-b t-u-sk
hall 237: cl-a-m w-ee-d st-o-rk b-ea-r m-oo-n
hall 243: m-ai-d p-i-n b-ea-r c-oa-t d-u-ke
hall 244: m-u-g b-ea-ch r-o-se c-a-r h-ee-l
hall 250: cr-o-w ch-i-p l-ee-k sl-e-d m-oo-n
hall 259: h-ee-l s-o-ck st-e-w r-oo-k p-ea-ch
hall 260: l-ee-k ch-i-ck p-ea-ch r-a-ke tr-ai-n
hall 262: sl-u-g sn-ai-l h-e-dge ch-i-p r-o-pe
hall 264: b-i-b w-o-rm p-a-n n-ai-l fl-u-te
hall 268: s-ee-d d-oo-r b-a-th l-o-g t-u-ne
hall 269: r-o-be c-a-t b-i-b br-ea-d tr-ai-n
hall 274: l-i-p t-u-b m-o-ss cl-a-m h-ou-nd
hall 288: h-oo-k t-u-ne c-a-b s-ea-l st-o-rk
hall 290: c-o-d h-a-t p-i-n b-ea-r d-u-ne
hall 297: h-a-re s-o-ck m-u-le st-e-m ch-i-n
hall 317: c-a-sk g-oa-t t-u-ne h-o-rse w-oo-d
hall 321: h-oo-k l-u-te n-e-ck d-o-g b-a-t
hall 340: p-ai-l b-e-lt m-o-ss r-a-t s-ee-d
hall 353: p-i-g r-o-se t-u-b h-a-re b-ea-ch
hall 354: c-a-p b-o-ne r-oo-t p-ea-k sn-ai-l
hall 367: r-i-b gr-a-ss dr-u-m gl-o-ve b-e-ll
hall 371: dr-i-ll c-a-t k-e-g st-o-ne h-oo-d
hall 388: p-i-n b-ea-ch t-u-ne d-ee-r c-o-w
hall 390: cr-u-st c-a-r m-ea-t b-o-ne h-e-n
hall 394: b-ee-t s-a-nd sw-o-rd m-ou-se c-u-p
hall 397: h-e-dge l-i-me w-a-ll b-u-n f-oo-t
hall 400: fr-o-st p-i-ne m-u-g r-a-t cr-ea-m
hall 401: pl-u-m b-a-rn s-o-ck w-ee-d r-ai-n
hall 404: t-u-b d-o-ve h-i-p n-ai-l p-a-lm
hall 412: j-ee-p sh-e-d cr-u-st b-oo-t r-o-ck
hall 413: h-ee-l g-u-ll f-i-sh b-oa-r j-a-m
hall 423: h-oo-k b-o-ne l-a-ke br-ea-d dr-u-m
hall 425: pl-u-m h-a-t p-i-ke s-o-ck br-ai-n
hall 438: s-ou-p h-ai-l m-i-ll p-u-mp sw-a-n
hall 441: b-ea-ch d-i-sh p-oo-l f-o-g t-u-ne
hall 448: r-o-ll f-oo-t d-i-sh b-ea-r m-u-g
hall 449: d-u-ne st-o-rk s-ee-d r-oo-t l-a-ke
hall 450: p-i-n b-a-g cr-o-w br-ea-d ch-e-st
hall 452: l-u-ng w-i-nd b-o-ne r-a-ft t-oa-st
hall 453: st-e-w b-oa-t cr-ea-m h-a-ll c-o-lt
hall 454: h-o-rse b-oa-r s-ee-d j-e-t t-ai-l
hall 461: b-a-g r-oo-k h-e-dge s-ee-d t-u-sk
hall 462: st-ea-k m-a-sk fr-o-g b-u-n d-oo-r
hall 469: r-o-be c-a-ve b-u-ll ch-i-n h-ea-rt
hall 473: m-o-p f-oo-t l-i-me cr-u-st b-ea-n
hall 492: tr-ai-n s-ea-l m-o-ss j-e-t d-u-ck
rotunda 3: l-o-g f-i-r b-ea-n sk-u-ll r-ee-d tr-ou-t
rotunda 6: h-i-p b-oo-t p-ai-l c-o-lt st-e-m l-a-ke
rotunda 7: pl-a-ne d-u-ke p-ea-r st-e-m r-i-ng l-o-g
rotunda 11: r-o-ll b-e-lt sk-i-n h-a-m cr-u-st m-oo-se
rotunda 15: h-a-nd br-i-ck t-oa-d b-u-sh cr-ee-k s-o-ng
rotunda 19: s-o-ng p-i-ke b-e-ll d-ee-r fl-u-te r-a-t
rotunda 20: h-ou-nd n-e-ck m-o-p b-u-n g-oo-se r-a-t
rotunda 24: l-i-p b-ea-r m-ou-se fl-u-te r-oo-k gr-a-ss
rotunda 36: m-o-nk j-ee-p s-ea-l sl-e-d p-i-ke r-oo-t
rotunda 40: m-oo-n b-o-ne h-i-ll r-a-ke d-ee-r dr-u-m
rotunda 41: d-ee-r r-i-ce n-o-se b-a-t g-u-ll p-ai-l
rotunda 42: h-a-y br-i-de d-o-ve g-u-ll w-oo-d sp-ea-r
rotunda 43: n-u-rse h-ou-nd c-oa-t l-i-p m-o-nk b-ea-n
rotunda 48: b-o-ne r-oo-k l-oa-f d-u-ck s-a-w sh-ee-p
rotunda 50: c-a-r h-e-dge f-oo-t p-i-ke sw-o-rd d-u-ne
rotunda 52: p-u-rse r-ai-n w-ee-d cr-ea-m b-a-g n-e-t
rotunda 53: p-ai-l d-i-sh m-u-le n-e-t r-ee-d b-o-ne
rotunda 63: r-o-se b-a-th ch-i-ck p-u-rse w-ee-d n-ai-l
rotunda 68: t-ai-l m-o-nk h-oo-d g-u-ll r-a-ke b-i-n
rotunda 72: d-ee-r h-ea-rt b-i-n f-o-g sk-u-ll j-e-t
rotunda 74: h-ai-l b-a-th r-o-ll t-oa-st d-u-ke c-oo-k
rotunda 87: fr-o-st h-e-n st-a-g d-oo-r t-u-sk r-ee-d
rotunda 91: l-o-g r-oo-f b-ea-ch h-ai-l cr-ee-k tr-a-m
rotunda 92: m-i-st y-a-m c-oa-t p-ea-ch b-e-ll l-ee-k
rotunda 93: t-a-nk l-ee-k br-i-de p-oo-l s-o-ng d-u-ke
rotunda 95: p-a-lm g-oa-t l-ea-f h-e-n f-i-r b-o-wl
rotunda 108: t-i-n w-ee-d g-o-wn h-a-ll m-u-le st-e-m
rotunda 109: h-u-t m-o-le p-oo-l v-a-se l-i-p s-ee-d
rotunda 114: b-u-ll p-o-nd c-a-n s-ea-l g-oa-t h-e-dge
rotunda 117: c-o-lt sh-e-d t-oa-st b-u-n st-a-r m-i-lk
rotunda 120: d-u-ke st-o-ne p-a-lm sl-e-d r-i-ng h-ee-l
rotunda 121: k-a-le t-u-ne p-i-g m-o-p s-ea-l l-ee-k
rotunda 122: t-oa-d r-oo-t l-ee-k w-a-ll m-ou-se b-o-ne
rotunda 124: r-o-ck sw-a-n h-ai-l b-ee-t p-u-rse st-ea-k
rotunda 126: r-ee-d v-a-se h-ou-nd t-oa-st st-e-m p-o-t
rotunda 133: st-a-r m-oo-se cr-o-w h-ea-rt ch-ee-k pl-u-m
rotunda 135: st-ea-k s-ee-d r-o-ll br-i-de c-a-ke b-u-sh
rotunda 138: b-oo-t m-o-p c-a-ve fl-u-te d-ee-r t-ai-l
rotunda 140: w-i-nd b-u-ll l-a-ke tr-ou-t s-ee-d m-o-le
rotunda 141: m-ou-se d-oo-r br-ea-d c-oa-t b-a-g l-i-p
rotunda 142: b-a-g s-ee-d m-o-p h-i-ll br-ai-n l-ea-f
rotunda 148: y-a-m l-e-g g-o-ng dr-i-ll d-u-ke b-ea-r
rotunda 149: b-oo-t r-ee-f sp-ea-r m-o-p t-u-sk tr-a-m
rotunda 154: w-i-tch s-a-ck h-ou-nd sn-ai-l wr-e-n r-oo-t
rotunda 164: br-i-ck r-o-se b-a-th wr-e-n w-ee-d p-ea-ch
rotunda 166: h-e-dge w-a-ve b-u-n t-oa-d m-ea-t n-ai-l
rotunda 168: w-oo-d h-ea-rt l-ee-k cr-a-te st-e-m b-u-n
rotunda 173: sh-ee-p m-i-nt sl-e-d t-oa-st r-ai-n l-a-rk
rotunda 181: l-i-p g-u-ll b-ea-ch r-a-ke d-ee-r t-oa-d
rotunda 182: br-ea-d l-oa-f h-ee-l sh-i-p s-o-ck t-oo-th
rotunda 184: p-o-t st-e-w dr-i-ll b-u-sh r-a-ke m-ai-d
rotunda 194: d-oo-r ch-ee-k n-o-se h-u-t r-i-ce l-a-mb
rotunda 195: h-e-rb v-i-ne r-oo-k t-a-nk p-u-mp s-o-ck
rotunda 198: h-ou-nd ch-ee-se b-ea-r s-a-w pl-u-m p-o-t
rotunda 201: b-oo-t s-u-n l-e-g m-i-st j-ee-p r-o-se
rotunda 210: n-ai-l b-ea-n f-i-r j-e-t sp-a-de d-u-ne
rotunda 212: p-ea-r d-i-sh s-ou-p n-o-se h-ai-l ch-ee-k
rotunda 222: b-e-lt p-ea-k cr-o-w w-a-ll f-i-r s-ee-d
rotunda 224: l-u-te t-ai-l m-ou-se c-o-p h-e-n r-i-ce
rotunda 231: pl-u-m p-ea-ch m-oo-se h-ai-l b-oa-t l-o-g
rotunda 233: cr-ea-m sh-e-d b-o-wl gr-a-ss h-ai-l m-oo-n
rotunda 238: d-oo-r s-ee-d w-i-nd t-u-ne g-a-le r-o-se
rotunda 247: p-o-t c-u-p h-a-nd m-ou-se sp-ea-r r-i-b
rotunda 248: st-a-r l-u-ng tr-ai-n b-oa-t r-o-se s-ou-p
rotunda 254: n-u-rse p-o-nd b-ee-t m-i-ll k-a-le h-e-n
rotunda 261: b-i-b f-o-rt d-u-ne w-ee-d p-ea-r r-a-t
rotunda 271: h-u-t br-ea-d m-ou-se r-o-be c-a-n b-oa-r
rotunda 274: h-ai-l b-a-rn l-i-p st-e-m d-ee-r r-o-ll
rotunda 280: n-u-t m-ou-se p-o-nd h-ea-rt c-a-b l-oa-f
rotunda 287: w-i-nd h-ai-l s-ou-p c-a-ke p-u-mp r-ee-d
rotunda 288: cr-u-st b-o-ne m-oo-se n-e-t h-a-ll t-ai-l
rotunda 292: m-o-p pl-u-m l-ee-k r-i-b s-a-lt st-e-w
rotunda 296: st-o-rk r-oo-k br-u-sh b-ee-t w-a-ve l-oa-f
rotunda 301: s-a-nd p-i-ke br-ea-d d-ee-r b-u-ll h-e-dge
rotunda 306: m-ea-t r-o-ll fl-u-te h-ou-nd p-ai-l j-a-m
rotunda 314: st-o-ne b-a-th d-u-ke m-i-ll h-ou-nd v-e-st
rotunda 319: d-ee-r b-ea-n g-u-ll j-e-t c-a-b w-i-nd
rotunda 330: r-o-ll s-a-w ch-ee-k h-e-dge p-u-mp sk-i-n
rotunda 334: c-o-lt b-ee-t br-ea-d s-a-nd t-u-sk h-oo-k
rotunda 335: c-u-p r-i-ce d-o-g cl-ou-d h-a-nd tr-ai-n
rotunda 342: f-i-sh s-u-n b-oa-t p-ea-r h-ai-l pl-a-ne
rotunda 352: c-o-lt r-a-ke s-ee-d l-ea-f p-i-n b-u-ll
rotunda 354: h-a-rp p-ea-ch t-u-b cl-oa-k s-ou-p c-o-d
rotunda 356: s-a-nd l-o-g h-oo-d b-ea-n d-ee-r r-i-ce
rotunda 358: h-a-m f-e-rn br-ea-d m-o-ss l-ee-k r-ai-n
rotunda 364: c-a-pe p-oo-l l-e-g b-i-ke m-ai-d h-u-t
rotunda 369: c-o-lt s-ee-d st-a-g p-i-ke t-u-sk h-oo-k
rotunda 370: d-u-ne f-oo-t h-o-rn m-ou-se c-a-rt sp-ea-r
rotunda 372: r-i-ce p-ai-l d-ee-r w-a-sp cr-u-st h-oo-d
rotunda 378: h-a-re r-o-ll br-ai-n m-u-le p-ea-r f-i-sh
rotunda 392: w-ee-d f-i-r r-ai-n s-a-w m-ou-se p-o-nd
rotunda 396: w-i-tch m-oo-se v-a-n n-u-t r-o-ck l-ea-f
rotunda 401: h-a-m w-i-tch g-o-ng s-u-n sn-ai-l br-ea-d
rotunda 403: b-u-ll sl-e-d h-a-nd l-ea-f m-o-th sp-oo-n
rotunda 406: h-ee-l s-a-lt k-i-ng p-u-mp st-ea-k l-e-g
rotunda 407: r-i-ce st-e-m l-ea-f b-oo-t c-a-r ch-ee-se
rotunda 412: c-a-t st-o-rk w-ee-d h-ea-rt b-e-ll f-i-r
rotunda 416: r-a-t p-i-ke h-oo-d cr-ea-m tr-u-ck fr-o-g
rotunda 417: h-a-ll p-u-mp d-ee-r sl-e-d br-ai-n r-i-ng
rotunda 420: br-oo-m h-e-n m-ai-d r-i-ce b-ee-f sp-ea-r
rotunda 429: s-ea-l h-e-n r-oo-t cr-ee-k ch-i-ck gl-o-ve
rotunda 432: br-oo-m st-e-w h-ee-l r-o-pe p-ea-ch ch-i-p
rotunda 436: sh-ee-p b-ea-ch m-o-th br-ai-n l-a-rk h-oo-d
rotunda 438: r-i-ce m-o-le h-ou-nd s-ea-l p-a-lm t-u-sk
rotunda 440: s-u-n r-i-b m-o-le ch-e-f h-oo-k t-oa-st
rotunda 442: r-i-b m-o-le b-u-sh t-oa-d p-ai-l c-a-ke
rotunda 443: r-o-ck br-ea-d m-u-le b-i-b h-ou-nd tr-ai-n
rotunda 452: b-oo-t wr-e-n st-a-r d-u-ck h-ea-rt l-ee-k
rotunda 470: s-u-n p-ea-ch l-o-g b-oa-t h-ai-l m-a-sk
rotunda 471: b-o-wl h-a-m d-oo-r p-ea-k l-i-p c-oa-t
rotunda 475: r-o-se d-oo-r t-oa-d l-ee-k p-ea-ch m-u-le
rotunda 480: m-o-le l-i-me cr-u-st p-ea-k w-oo-d h-ai-r
rotunda 486: l-oa-f t-u-sk r-ee-d cr-o-w br-i-de b-a-g
rotunda 490: tr-a-m b-ea-r l-e-g c-oo-k r-o-ll p-ai-l
vaults 27: bu-nn-y ca-st-le pa-ck-et gu-tt-er
vaults 35: po-rt-er bu-tt-on ca-st-le gu-pp-y
vaults 43: ho-ll-y ra-bb-it fi-ng-er fe-rr-et
vaults 44: bu-tt-on ha-mm-er ga-rd-en wa-ll-et
vaults 60: je-st-er ma-ll-et bu-nn-y ga-rd-en
vaults 63: po-rt-er ca-rr-ot pa-ck-et mu-tt-on
vaults 66: bu-nn-y ra-tt-le pa-ck-et ru-dd-er
vaults 67: si-st-er be-ll-y ma-rr-ow bu-ck-le
vaults 70: bu-tt-er ho-ll-y ca-st-le mi-nn-ow
vaults 72: mi-ll-er bu-ck-et ca-st-le pa-rr-ot
vaults 74: bu-tt-er ho-ll-y ca-rr-ot pa-dd-le
vaults 82: fe-rr-et gu-tt-er ca-st-le lo-ll-y
vaults 83: na-nn-y ca-st-le si-ng-er ba-sk-et
vaults 85: lo-ll-y bu-ck-et gu-tt-er ca-nn-on
vaults 88: po-pp-y mi-ll-er ki-tt-en ca-st-le
vaults 90: bu-tt-er po-pp-y ri-bb-on lo-ck-et
vaults 93: be-ll-y si-ck-le ca-nn-on gu-tt-er
vaults 94: si-st-er pa-dd-le bu-nn-y ca-rr-ot
vaults 101: bu-ck-et ra-tt-le po-pp-y mi-ll-er
vaults 104: lo-ll-y bu-ck-le ma-rr-ow ta-nk-er
vaults 105: ca-nd-y la-dd-er bu-ck-et pa-rr-ot
vaults 106: ca-tt-le bu-nn-y si-ng-er pa-rr-ot
vaults 107: ca-nd-y pu-dd-le mu-ff-in bu-tt-on
vaults 110: ca-rr-ot gu-tt-er bu-nn-y pa-dd-le
vaults 111: wa-ll-et si-ng-er bu-nn-y pu-dd-le
vaults 112: ca-tt-le fe-rr-y ma-ll-et je-st-er
vaults 113: di-nn-er bu-ck-et bo-tt-le po-pp-y
vaults 116: mi-ll-er pa-ck-et pu-dd-le ki-tt-en
vaults 119: ca-st-le be-ll-y bu-tt-er fe-rr-et
vaults 120: pu-dd-le bu-nn-y pa-ck-et mu-tt-on
vaults 121: ke-tt-le fe-nn-el tu-rr-et po-rt-er
vaults 124: pu-dd-le ki-pp-er pa-ck-et na-nn-y
vaults 126: ki-pp-er po-ck-et lo-ll-y mi-tt-en
vaults 127: bu-nn-y ma-ll-et si-ng-er mu-tt-on
vaults 128: bo-tt-le bu-nn-y pa-ck-et si-st-er
vaults 130: ra-tt-le bo-nn-et fe-rr-y pe-pp-er
vaults 132: sa-nd-al mi-ll-er ja-ck-et pu-dd-le
vaults 138: co-ll-ar bu-tt-er pi-ck-le ca-rt-on
vaults 140: bu-ck-et lo-ll-y ru-dd-er mu-tt-on
vaults 142: bu-nn-y si-ng-er wa-ll-et fi-dd-le
vaults 144: be-ll-y ca-tt-le fi-ng-er ba-sk-et
vaults 148: bo-nn-et ga-nd-er po-pp-y ca-tt-le
vaults 149: ca-nn-on bu-tt-er ma-rr-ow ba-sk-et
vaults 150: ma-ll-et gu-tt-er pa-dd-le ca-rr-ot
vaults 151: ho-ll-y pa-ck-et fi-dd-le su-pp-er
vaults 152: ca-nd-y bu-ck-et po-tt-er fi-dd-le
vaults 153: mi-ll-er ca-nd-y fi-dd-le pa-rr-ot
vaults 155: si-ng-er lo-ll-y pu-dd-le bu-ck-et
vaults 156: pu-pp-y di-nn-er wa-ll-et pe-bb-le
vaults 157: pu-pp-y ru-dd-er ca-tt-le bo-nn-et
vaults 158: tu-rt-le po-tt-er fe-rr-et ke-nn-el
vaults 160: ma-rr-ow ba-ng-le mi-tt-en po-rt-er
vaults 161: mi-ll-er bu-ck-le ca-nd-y ga-nn-et
vaults 164: si-ng-er ra-tt-le bu-ck-et je-ll-y
vaults 165: ca-tt-le si-ng-er bu-ck-et pa-rr-ot
vaults 167: lo-ll-y di-gg-er fi-dd-le fe-rr-et
vaults 168: pa-rr-ot su-pp-er po-ck-et ca-nd-y
vaults 170: co-ll-ar pi-ck-le po-pp-y fe-rr-et
vaults 171: di-nn-er pu-pp-y bu-ck-et ca-tt-le
vaults 172: bo-tt-le po-ck-et ro-bb-er gu-pp-y
vaults 175: di-gg-er pu-pp-y mu-ff-in pe-bb-le
vaults 176: bu-rg-er ma-rr-ow ca-st-le ba-sk-et
vaults 178: pe-bb-le si-st-er bo-nn-et fe-rr-y
vaults 179: ro-bb-er ja-ck-et ma-rr-ow lo-ll-y
vaults 180: pu-dd-le ca-nd-y ki-pp-er pa-rr-ot
vaults 181: ho-ll-y ma-rr-ow ca-st-le lo-ck-er
vaults 183: bo-nn-et ra-tt-le pu-pp-y ju-mp-er
vaults 184: bo-nn-et gu-tt-er bu-ck-le lo-ll-y
vaults 185: po-tt-er bu-ck-et ca-nn-on wi-ll-ow
vaults 186: pu-pp-y gu-tt-er mu-ff-in ca-nn-on
vaults 187: pu-pp-y fe-rr-et pe-bb-le di-nn-er
vaults 190: fe-nn-el ke-tt-le lo-ll-y ma-rr-ow
vaults 191: ma-ll-et pu-pp-y pa-dd-le gu-tt-er
vaults 193: di-nn-er pu-pp-y ca-st-le pa-ck-et
vaults 195: ba-rb-er ca-nn-on bo-tt-le bu-ck-et
vaults 197: ca-st-le gu-tt-er ba-sk-et je-ll-y
vaults 198: bo-tt-le po-ck-et su-pp-er na-nn-y
vaults 199: be-ll-y ta-nk-er ma-rr-ow bu-ck-le
vaults 200: bu-nn-y bo-tt-le ba-rb-er fe-rr-et
vaults 203: bu-tt-er pu-ff-in po-pp-y pi-ck-le
vaults 205: po-rt-er ca-nd-y ba-sk-et mu-tt-on
vaults 206: ga-nn-et si-ng-er bu-ck-le lo-rr-y
vaults 207: co-rn-et bu-tt-on lo-ck-er mu-ff-in
vaults 209: ca-nd-y ki-pp-er po-ck-et pa-rr-ot
vaults 210: ki-tt-en mi-ll-er gu-pp-y fe-rr-et
vaults 211: co-rn-et ga-nd-er pu-ff-in wi-ll-ow
vaults 213: pi-ck-le su-pp-er mu-ff-in wa-ll-et
vaults 216: lo-ll-y ma-rr-ow ca-tt-le ba-sk-et
vaults 217: ra-tt-le po-pp-y si-ng-er pa-ck-et
vaults 218: si-st-er bu-ck-et ra-tt-le ca-nn-on
vaults 219: mi-ll-er ki-tt-en fi-dd-le pu-pp-y
vaults 221: bu-ck-et ra-tt-le fi-ng-er je-ll-y
vaults 222: bu-ck-et mi-tt-en fe-rr-y pa-dd-le
vaults 223: bu-tt-er ba-ng-le lo-ll-y bo-nn-et
vaults 224: su-pp-er na-nn-y pa-ck-et pu-dd-le
vaults 225: po-tt-er te-mp-le pa-ck-et ca-rr-ot
vaults 226: lo-ll-y wa-ff-le ba-dg-er fe-rr-et
vaults 229: pu-pp-y gu-tt-er mu-ff-in ca-rt-on
vaults 230: pa-ck-et bu-tt-er tu-rt-le cu-rr-y
vaults 235: bu-ck-et po-tt-er pa-rr-ot ca-rt-on
vaults 237: bu-ck-et lo-ll-y pa-dd-le ba-dg-er
vaults 238: bu-ck-et be-ll-y po-tt-er ma-rr-ow
vaults 240: je-ll-y si-st-er ki-tt-en bu-ck-et
vaults 244: ca-rt-on di-nn-er pe-bb-le po-pp-y
vaults 247: ga-nd-er ra-bb-it ba-ng-le bo-nn-et
vaults 248: sa-nd-al ha-mm-er ma-rr-ow lo-ll-y
vaults 250: ma-ll-et ca-st-le gu-tt-er fe-rr-y
vaults 251: ma-ll-et bu-nn-y pu-dd-le lo-ck-er
vaults 253: ca-tt-le si-st-er bu-ck-et je-ll-y
vaults 255: bu-ck-et lo-ll-y wa-ff-le ru-dd-er
vaults 257: wa-ll-et di-nn-er gu-pp-y ca-rt-on
vaults 259: pa-ck-et ra-tt-le bu-rg-er po-pp-y
vaults 260: lo-rr-y pe-bb-le ga-nn-et di-gg-er
vaults 261: fi-ng-er si-ck-le lo-ll-y ma-rr-ow
vaults 262: gu-tt-er co-rn-et ca-st-le je-ll-y
vaults 265: pi-ck-le bu-tt-on si-st-er bo-nn-et
vaults 266: ja-ck-et mi-ll-er sa-nd-al fi-dd-le
vaults 267: lo-ll-y ba-dg-er ca-tt-le bo-nn-et
vaults 268: ba-rb-er ca-rt-on mi-tt-en ma-ll-et
vaults 269: co-rn-et mi-ll-er mu-ff-in bu-tt-on
vaults 270: ru-dd-er bu-nn-y pa-ck-et ca-tt-le
vaults 273: ro-bb-er ma-rr-ow be-ll-y lo-ck-et
vaults 274: ba-dg-er lo-rr-y wa-ll-et ki-tt-en
vaults 278: bu-tt-er ca-nd-y pi-ck-le ga-nn-et
vaults 280: gu-pp-y di-nn-er wa-ll-et ga-rd-en
vaults 282: bu-tt-er ca-st-le be-ll-y mi-nn-ow
vaults 285: ca-nd-y mi-ll-er lo-ck-et pa-rr-ot
vaults 286: fi-dd-le cu-rr-y ga-rd-en wa-ll-et
vaults 287: pu-dd-le bo-nn-et po-pp-y bu-tt-er
vaults 290: gu-tt-er ro-ck-et ca-st-le lo-ll-y
vaults 291: na-nn-y mi-tt-en ma-ll-et ki-pp-er
vaults 292: wa-ll-et lo-ck-er ca-nd-y pa-rr-ot
vaults 294: po-ck-et ca-st-le gu-pp-y mi-ll-er
vaults 295: ki-pp-er pu-dd-le ho-ll-y bu-ck-et
vaults 296: mi-ll-er ma-rr-ow bu-nn-y lo-ck-et
vaults 297: fi-dd-le ki-tt-en mi-ll-er bu-ck-et
vaults 303: bu-nn-y ma-ll-et fi-ng-er bo-tt-le
vaults 304: na-nn-y ca-st-le bu-tt-on pe-pp-er
vaults 305: ca-tt-le bo-nn-et lo-ck-er wi-ll-ow
vaults 307: ga-nd-er wi-ll-ow ca-rt-on te-mp-le
vaults 308: di-nn-er pu-pp-y ra-tt-le bu-ck-et
vaults 309: bu-nn-y ca-rr-ot pa-ck-et bo-tt-le
vaults 310: ma-rr-ow si-ng-er ca-st-le ba-sk-et
vaults 311: pu-pp-y bo-nn-et pi-ck-le gu-tt-er
vaults 312: ba-ng-le ca-rr-ot lo-ll-y si-st-er
vaults 315: wa-ll-et bu-tt-er ca-nd-y ga-rd-en
vaults 316: ma-ll-et po-rt-er gu-pp-y ca-nn-on
vaults 319: ro-ck-et ca-st-le bu-tt-er je-ll-y
vaults 320: gu-tt-er bu-nn-y wa-ll-et fi-dd-le
vaults 321: bu-nn-y ta-nk-er pu-ff-in go-bl-et
vaults 324: da-gg-er ca-nd-y pa-dd-le lo-ck-et
vaults 325: si-st-er ma-ll-et fe-rr-y mi-nn-ow
vaults 327: ho-ll-y ma-rr-ow si-st-er fe-nn-el
vaults 329: ho-ll-y ca-tt-le ba-sk-et fi-ng-er
vaults 332: fe-rr-et ga-nd-er wi-ll-ow fu-nn-el
vaults 333: be-ll-y ma-rr-ow pi-ck-le si-st-er
vaults 334: ba-ng-le lo-ll-y da-gg-er fe-rr-et
vaults 335: di-nn-er ca-rt-on po-pp-y pa-ck-et
vaults 336: bu-tt-er ma-rr-ow po-ck-et lo-ll-y
vaults 337: bu-tt-er bo-nn-et ba-ng-le fe-rr-y
vaults 338: po-ck-et gu-tt-er lo-ll-y ca-st-le
vaults 339: bu-nn-y ca-st-le po-ck-et ga-nd-er
vaults 340: gu-tt-er bu-ck-et ca-nn-on po-pp-y
vaults 341: wa-ll-et bu-ck-le ca-nd-y je-st-er
vaults 342: po-pp-y gu-tt-er tu-rt-le ke-nn-el
vaults 343: bu-ck-et pu-pp-y pa-dd-le ca-rr-ot
vaults 344: bu-tt-er ga-rd-en bo-nn-et wa-ff-le
vaults 345: si-st-er ca-tt-le bu-ck-et lo-ll-y
vaults 346: lo-ll-y bu-ck-et fi-dd-le si-ng-er
vaults 347: lo-ll-y po-ck-et je-st-er ne-tt-le
vaults 350: ca-nd-y bu-tt-er pa-rr-ot po-ck-et
vaults 351: mi-ll-er ca-tt-le cu-rr-y bu-ck-et
vaults 352: ca-tt-le pa-rr-ot bu-ck-et su-pp-er
vaults 356: ba-dg-er ca-tt-le lo-rr-y ke-nn-el
vaults 357: ma-ll-et mi-tt-en ba-ng-le po-rt-er
vaults 358: ma-rr-ow bu-tt-er we-ll-y ga-nn-et
vaults 359: na-nn-y pe-pp-er ca-st-le ba-sk-et
vaults 360: mi-ll-er lo-ck-et pu-dd-le mu-ff-in
vaults 362: bu-ck-et lo-ll-y je-st-er ne-tt-le
vaults 364: lo-ll-y bo-nn-et gu-tt-er pe-bb-le
vaults 365: bu-nn-y pi-ck-le co-ll-ar ru-dd-er
vaults 368: lo-ll-y ba-ng-le bu-tt-er pa-ck-et
vaults 370: wa-ll-et pu-pp-y di-nn-er ca-rt-on
vaults 372: ga-nd-er bo-nn-et ca-tt-le wi-ll-ow
vaults 373: ho-ll-y bo-nn-et bu-ck-le po-tt-er
vaults 375: bu-tt-er pa-ck-et ca-rr-ot te-mp-le
vaults 376: si-st-er je-ll-y bu-ck-et fi-dd-le
vaults 377: lo-ll-y si-st-er pa-ck-et te-mp-le
vaults 379: pa-dd-le ma-ll-et bu-tt-er ca-rr-ot
vaults 380: bu-nn-y bo-tt-le ma-ll-et lo-ck-er
vaults 381: ma-rr-ow te-mp-le di-nn-er lo-ll-y
vaults 382: bu-ck-et po-tt-er ca-rt-on lo-rr-y
vaults 386: po-pp-y ca-tt-le bu-ck-et ri-bb-on
vaults 387: bu-ck-et mi-ll-er mu-tt-on tu-mm-y
vaults 388: gu-tt-er pa-ck-et ca-st-le je-ll-y
vaults 389: ga-nn-et gu-pp-y ca-rr-ot po-tt-er
vaults 390: ke-tt-le ga-nn-et ba-rr-el su-pp-er
vaults 391: ha-mm-er po-pp-y ga-nn-et bu-tt-on
vaults 392: bo-tt-le ca-nd-y ba-sk-et ra-bb-it
vaults 393: ca-nd-y ba-sk-et ra-bb-it ta-nk-er
vaults 394: pu-ff-in su-pp-er pi-ck-le bu-nn-y
vaults 395: bu-tt-er ro-ck-et pa-dd-le ri-bb-on
vaults 396: mi-ll-er ga-nn-et ca-nd-y bu-tt-on
vaults 398: bu-ck-et lo-ll-y ru-dd-er te-mp-le
vaults 399: ga-nd-er lo-rr-y bu-ck-et ca-st-le
vaults 400: da-gg-er ca-nd-y ba-sk-et bo-tt-le
vaults 401: ga-rd-en bu-nn-y wa-ll-et si-ck-le
vaults 402: gu-tt-er bu-ck-et po-pp-y ca-rt-on
vaults 403: bu-tt-er po-ck-et ca-rt-on lo-rr-y
vaults 406: po-rt-er lo-ll-y sa-nd-al ma-rr-ow
vaults 407: be-ll-y ro-ck-et ma-rr-ow po-tt-er
vaults 408: ra-tt-le pu-pp-y bu-ck-et mi-ll-er
vaults 409: mu-ff-in lo-ck-er tu-mm-y co-rn-et
vaults 411: ki-pp-er pa-ck-et pu-dd-le lo-ll-y
vaults 412: ca-st-le bu-tt-er je-ll-y fe-rr-et
vaults 413: pa-ck-et pu-pp-y di-nn-er ca-tt-le
vaults 414: bu-tt-er pa-ck-et ba-ng-le ca-rr-ot
vaults 417: pu-pp-y mu-ff-in pi-ck-le si-st-er
vaults 418: lo-ck-et po-tt-er ca-st-le je-ll-y
vaults 421: bu-tt-er je-ll-y pa-ck-et ca-st-le
vaults 422: po-pp-y bu-ck-et ca-tt-le pa-rr-ot
vaults 425: bo-nn-et pu-ff-in mi-ll-er gu-pp-y
vaults 426: ha-mm-er bu-nn-y si-ck-le mu-tt-on
vaults 428: ca-nd-y wa-ll-et bu-ck-le gu-tt-er
vaults 429: po-ck-et pu-pp-y mu-ff-in mi-ll-er
vaults 430: ba-ng-le ta-nk-er ma-rr-ow be-ll-y
vaults 431: ma-rr-ow su-pp-er ca-st-le ba-sk-et
vaults 432: ho-ll-y po-tt-er ma-rr-ow lo-ck-et
vaults 433: fi-dd-le lo-ll-y pa-ck-et ju-mp-er
vaults 434: ca-nd-y lo-ck-er ga-nn-et pa-rr-ot
vaults 435: mi-ll-er cu-rr-y lo-ck-et ca-tt-le
vaults 436: bu-rg-er ra-tt-le gu-pp-y pa-ck-et
vaults 437: pu-dd-le ca-nd-y po-tt-er bo-nn-et
vaults 438: ba-ng-le lo-ll-y pa-ck-et si-st-er
vaults 439: ca-tt-le si-st-er po-ck-et lo-ll-y
vaults 440: pi-ck-le ca-rr-ot ga-nn-et co-ll-ar
vaults 441: mi-ll-er bu-ck-et mu-tt-on ca-st-le
vaults 442: lo-ll-y pa-ck-et gu-tt-er ca-rr-ot
vaults 443: bu-tt-er ca-nn-on ma-rr-ow lo-ll-y
vaults 444: si-st-er ho-ll-y fu-nn-el ma-rr-ow
vaults 445: ga-rd-en bu-tt-on ha-mm-er po-ck-et
vaults 446: po-rt-er pu-pp-y pa-ck-et ca-nn-on
vaults 448: ba-sk-et ga-rd-en ha-mm-er mu-tt-on
vaults 449: ma-rr-ow be-ll-y ga-nd-er lo-ck-et
vaults 450: bu-nn-y ca-st-le ro-ck-et ga-nd-er
vaults 451: be-ll-y lo-ck-er mu-tt-on ba-sk-et
vaults 452: lo-rr-y ca-st-le pa-ck-et ga-nd-er
vaults 453: su-pp-er ho-ll-y ki-tt-en mi-nn-ow
vaults 454: je-ll-y pu-dd-le pa-ck-et si-st-er
vaults 456: ca-rr-ot pa-ck-et po-tt-er ba-ng-le
vaults 457: bu-rg-er pa-rr-ot ca-tt-le po-ck-et
vaults 458: bo-nn-et pu-pp-y ru-dd-er ra-tt-le
vaults 459: pe-pp-er ho-ll-y fi-dd-le fe-rr-et
vaults 460: mi-ll-er ki-tt-en pa-dd-le po-pp-y
vaults 462: fe-rr-y je-st-er wa-ll-et ga-rd-en
vaults 463: si-st-er pi-ck-le ma-rr-ow lo-ll-y
vaults 464: di-nn-er po-pp-y ca-rt-on pu-dd-le
vaults 465: bu-tt-er wi-ll-ow pi-ck-le bo-nn-et
vaults 466: ho-ll-y ca-st-le ma-rr-ow pe-pp-er
vaults 467: ca-nn-on ga-rd-en bu-tt-er wa-ll-et
vaults 468: pa-rr-ot ca-tt-le bu-ck-et pu-pp-y
vaults 469: po-pp-y bu-ck-et ca-st-le pa-rr-ot
vaults 471: pi-ck-le co-ll-ar na-nn-y si-st-er
vaults 473: pu-pp-y ha-mm-er mu-ff-in pi-ck-le
vaults 475: wa-ll-et ra-tt-le fi-ng-er fe-rr-y
vaults 477: ca-st-le lo-ck-er ma-rr-ow je-ll-y
vaults 478: wa-ll-et lo-ck-er wi-nd-ow ga-rd-en
vaults 479: ga-nd-er fe-rr-et ho-ll-y mi-nn-ow
vaults 480: ca-rt-on ga-rd-en ba-rb-er wa-ll-et
vaults 482: ca-tt-le je-st-er bu-ck-et lo-ll-y
vaults 483: pu-pp-y ca-st-le po-ck-et mi-ll-er
vaults 485: bu-ck-le ga-nn-et ca-rt-on ro-bb-er
vaults 486: po-pp-y gi-ng-er ra-tt-le ri-bb-on
vaults 487: bu-ck-et lo-ll-y pu-dd-le su-pp-er
vaults 491: ha-mm-er bu-nn-y mu-ss-el ke-tt-le
vaults 492: bu-ck-et po-pp-y pa-dd-le ca-rr-ot
vaults 493: fe-rr-et bu-tt-er lo-ll-y ca-st-le
vaults 494: ca-st-le ma-ll-et lo-ck-er wi-nd-ow
vaults 495: ca-nd-y wa-ll-et gu-tt-er ga-rd-en
vaults 496: po-pp-y bu-ck-et fi-dd-le si-ng-er
vaults 497: ro-bb-er bo-tt-le lo-ck-et cu-rr-y
vaults 498: pu-ff-in bo-nn-et ma-rr-ow lo-ll-y
