const n: List<Node> = [:letter("n")]

expect pieces("Take $n$ beads") == [:words("Take "), :inline(n), :words(" beads")]
expect pieces("So\n$$n$$\nit is") == [:words("So"), :displayed(n), :words("it is")]
expect pieces("Erdős offered $500") == [:words("Erdős offered $500")]
expect pieces("$n$ or $$n") == [:words(""), :inline(n), :words(" or $$n")]

expect follows_term(formula.parse("n-1"), 1) and not follows_term(formula.parse("=-1"), 1)
