1data 13data 32data 24data 4zT¯‡1data 1©bÄË