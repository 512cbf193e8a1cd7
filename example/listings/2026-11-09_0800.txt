Name          IP address    MAC address
Kitchen       192.168.1.20  D0:73:D5:1A:00:02
Bedside lamp  192.168.1.21  D0:73:D5:1A:00:01
Phone         192.168.1.22  3C:22:FB:9E:41:07
Hall          192.168.1.24  D0:73:D5:2B:00:09
