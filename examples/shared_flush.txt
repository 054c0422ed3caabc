# Two tenants share a flush, which is still under way when the second period closes.
period 505_000
price 1 per 100

tenant ann
tenant bob
price 3 per 200 for bob

process import of ann
  write 3

process report of bob
  work 10_000
  write 4
  sleep 1_300_000
