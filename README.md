# Who Might Remember This Picture

An HTTP service that puts a restorer's undated family photographs before the relatives likeliest to recognize them.

    stet build && tmp/main    # serves http://127.0.0.1:8080, and keeps its data in data/
