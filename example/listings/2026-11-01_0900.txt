Name          IP address    MAC address
Bedside lamp  192.168.1.20  D0:73:D5:1A:00:01
Kitchen       192.168.1.21  D0:73:D5:1A:00:02
Hall          192.168.1.22  D0:73:D5:1A:00:03
Phone         192.168.1.23  3C:22:FB:9E:41:07
