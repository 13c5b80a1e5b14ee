Recall to bread-mixer, by seniority in bread on 2027-01-08: nobody

Recall to bread-oven, by seniority in bread on 2027-01-08: nobody

Recall to bun-mixer, by seniority in buns on 2027-01-08: nobody

Recall to bun-oven, by seniority in buns on 2027-01-08
#  Worker              Days  If declined      Notes
1  Elena Rossi (105)  3,577  loses seniority  laid off, frozen, ends 2028-03-02

Recall to packer, by plant seniority on 2027-01-08
#  Worker              Days  If declined                Notes
1  Elena Rossi (105)  3,761  keeps rights (lower-paid)  laid off, frozen, ends 2028-03-02
2  Ines Costa (109)   1,699  loses seniority            laid off, frozen, ends 2028-03-12
