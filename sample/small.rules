class noun plural
stems noun hus mus photo

suffix many noun -> plural
  form add er
link joint noun + noun -> noun
  form

irregular noun mus many möss
forbid hushus

reform 2011
respell noun photo foto
