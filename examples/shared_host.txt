# Three tenants on one machine. They share a log, a database and a web server.
tenant shop
tenant analytics
tenant miner

server log
  on append
    work 1_500
    write 1

server db
  on lookup
    work 6_000
    read
  on insert
    work 9_000
    write 4
    send log.append

server web
  on checkout
    work 12_000
    call db.lookup
    call db.insert

# The shop has no process of its own. All of its work comes in from the network.
port 443 of shop to web.checkout
packets 400 to 443 every 600_000

# This job queues its inserts and exits before most of them are done.
process import of analytics at 50_000_000 repeat 2_000
  work 1_000
  send db.insert

# The miner asks for nothing, but is often on the processor when an interrupt comes.
process hashes of miner
  work 30_000_000

# Someone is knocking on a port that nobody owns.
packets 100 to 23 every 1_700_000
