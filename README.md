# Where Negotiations End Up

An HTTP service for one law firm, which totals the moves made on contract clauses across drafts.
