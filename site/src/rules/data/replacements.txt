gallery 161: p-a-n l-i-p b-u-ll h-ai-l
hall 13: p-o-t gr-ai-n br-ea-d j-a-y m-u-g
rotunda 63: r-o-se b-a-th ch-i-ck p-u-rse w-ee-d n-ai-l
