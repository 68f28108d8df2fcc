import ../../share/blocks { block }

expect caution(block(each("203.0.113.0/24", "198.18.0.0/16", "172.32.0.0/16"))) is none

expect caution(block("172.31.255.0/24"))
  == "172.16.0.0/12 is reserved for private networks, and isn't routed on the internet."

expect caution(block("198.18.0.0/15"))
  == "A /15 is unusually large, at 131,072 addresses. Check the length."
