red: b-a-rn b-ee-f b-ee-t br-i-ck b-u-s c-a-pe cr-a-b f-o-x h-a-m h-ea-rt j-a-m l-i-p m-ea-t r-o-se
red: st-ea-k

orange: br-ea-d b-u-n c-a-rp c-a-rt c-a-t cr-u-st f-i-sh h-o-rn k-i-te l-oa-f p-ea-ch pr-a-wn r-o-ll
orange: sc-o-ne shr-i-mp s-ou-p st-e-w t-a-rt t-oa-st y-a-m

yellow: b-ea-ch b-e-ll c-a-b ch-ee-se ch-i-ck ch-i-p c-o-rn cr-o-wn d-u-ck d-u-ne g-o-ng gr-ai-n
yellow: h-a-rp h-a-y k-i-ng r-i-ng s-a-nd st-a-r s-u-n w-a-sp wh-ea-t

green: b-ea-n b-u-sh f-e-rn f-i-r fr-o-g gr-a-ss h-e-dge h-e-rb h-i-ll j-ee-p k-a-le l-ea-f l-ee-k
green: l-i-me m-a-rsh m-i-nt m-o-ss n-e-wt p-a-lm p-ea-r p-i-ne r-ee-d r-oo-t s-ee-d sn-a-ke st-e-m
green: t-a-nk t-oa-d v-i-ne w-ee-d

teal: b-a-th b-oa-t b-o-wl c-o-d cr-ee-k d-i-sh j-u-g l-a-ke m-u-g p-i-ke p-o-nd p-oo-l r-a-ft
teal: r-ee-f sh-i-p tr-a-m tr-ou-t t-u-b v-a-se

blue: b-i-ke c-a-p c-a-r c-oa-t c-o-p c-u-p g-a-le j-a-y j-e-t p-ai-l pl-a-ne r-ai-n sc-a-rf s-ea-l
blue: sh-a-rk sl-ee-t s-o-ck st-o-rm tr-ai-n tr-u-ck v-a-n v-e-st w-a-ve wh-a-le w-i-nd

purple: cl-oa-k dr-e-ss d-u-ke f-i-g g-o-wn gr-a-pe h-oo-d m-o-th pl-u-m p-u-rse r-o-be s-o-ng
purple: t-u-ne w-i-tch

pink: br-ai-n br-i-de c-a-ke ch-ee-k ch-i-n cl-a-m cl-o-wn f-oo-t h-a-nd h-ee-l h-i-p l-e-g l-u-ng
pink: m-ai-d n-e-ck n-o-se p-i-g sh-i-n sk-i-n th-u-mb w-o-rm

brown: b-a-g b-a-t b-ea-r b-ea-rd b-e-lt b-oa-r b-oo-t b-o-x br-oo-m br-u-sh b-u-ll c-a-sk ch-e-st
brown: c-o-lt c-o-w cr-a-te d-ee-r d-o-g d-oo-r dr-u-m g-oa-t h-ai-r h-a-re h-a-t h-a-wk h-e-n
brown: h-o-rse h-ou-nd h-u-t k-e-g l-a-rk l-o-g l-u-te m-o-le m-o-nk m-oo-se m-u-le n-u-t r-o-pe
brown: s-a-ck sh-e-d sl-e-d st-a-g tw-i-g w-oo-d wr-e-n y-a-k

gray: b-i-n c-a-n c-a-ve cl-i-ff c-o-mb cr-o-w dr-i-ll fl-u-te f-o-g f-o-rk f-o-rt g-u-ll h-ai-l
gray: h-oo-k kn-i-fe m-a-sk m-i-st m-o-p m-ou-se n-ai-l n-e-t p-a-n p-i-n p-o-t p-u-mp r-a-ke r-a-t
gray: r-o-ck r-oo-f r-oo-k s-a-w sl-u-g sn-ai-l sp-a-de sp-ea-r sp-oo-n st-o-ne sw-o-rd t-ai-l t-i-n
gray: w-a-ll w-o-lf

white: b-i-b b-o-ne ch-e-f cl-ou-d c-oo-k cr-ea-m d-o-ve f-a-ng fr-o-st gl-o-ve g-oo-se h-a-ll
white: l-a-mb m-i-lk m-i-ll m-oo-n n-u-rse p-ea-k r-i-b r-i-ce s-a-lt sh-ee-p sh-i-rt sk-u-ll sn-o-w
white: st-o-rk sw-a-n t-oo-th t-u-sk w-i-g w-i-ng
