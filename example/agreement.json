{
  "jobs": [
    { "name": "bread-mixer", "department": "bread", "rate": 29.50, "seniority": "department" },
    { "name": "bread-oven", "department": "bread", "rate": 27.00, "seniority": "department" },
    { "name": "bun-mixer", "department": "buns", "rate": 29.50, "seniority": "department" },
    { "name": "bun-oven", "department": "buns", "rate": 27.00, "seniority": "department" },
    { "name": "packer", "department": "shipping", "rate": 22.25, "seniority": "plant" }
  ],
  "ties": { "plant_seniority_first": true, "by": ["hire_date", "lot"] },
  "transfer": { "kept_months": 36 },
  "layoff": { "plant_grows_months": 6, "department_grows_months": 0, "recall_months": 24 },
  "displacement": { "reach": "department_first", "upward": false },
  "refusals": {
    "may_decline_temporary": true,
    "temporary_up_to_days": 30,
    "may_decline_lower_paid": true,
    "others_allowed": 0
  }
}
