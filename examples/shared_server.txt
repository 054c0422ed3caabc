tenant ann
tenant bob

server db
  on insert
    work 9_000
    write 4

process import of ann repeat 3
  send db.insert

process report of bob
  work 20_000
  call db.insert
  sleep 2_000_000
