#!/bin/sh
# Tests the output and exit codes of the built program.
. "$(dirname "$0")/helpers.sh"

printf '0 10.01\n90 9.99\n180 10.01\n270 9.99\n' > oval
run oval --tolerance 0.001
expect_code 0
expect_text out 'gap            0\.0200000002'
expect_text out 'certified by lines 1 (outer), 2 (inner), 3 (outer) and 4 (inner)'

run oval --tolerance 1e-20
expect_code 1
expect_text out 'not certified'

run missing --tolerance 0.001
expect_code 2
expect_text err 'no such file or folder'

printf '0 10\n10 10\n20 10\n30 10\n' > arc
run - --tolerance 0.001 < arc
expect_refusal 'the angles cover too little of the circle'

run --help
expect_code 0
expect_text out usage
expect_text out '--decimals D'
