{"id":"01a2f0c4-11f9-7688-ae76-bc08bd909322","name":"baseline","status":"finished","scenario":{"steps":600,"arrivals":{"rate":4.000,"bursts":[{"start":30,"length":20,"extra_rate":16.000,"period":200}]},"stages":[{"name":"parse","service_rate":15.000,"capacity":200,"high_watermark":160,"low_watermark":80},{"name":"store","service_rate":6.500,"capacity":100,"high_watermark":80,"low_watermark":30}]},"summary":{"arrived":3360,"finished":3344,"source":{"final_backlog":0,"peak_backlog":108,"pauses":{"count":9,"steps":102}},"stages":[{"name":"parse","peak_depth":177,"mean_depth":51.60,"final_depth":4,"final_in_service":4,"pauses":{"count":18,"steps":162}},{"name":"store","peak_depth":88,"mean_depth":34.29,"final_depth":4,"final_in_service":4,"pauses":{"count":0,"steps":0}}]},"delays":{"at_source":{"items":3360,"mean":1.34,"p50":0,"p95":10,"p99":13,"max":15,"pending":0},"end_to_end":{"items":3344,"mean":19.53,"p50":18,"p95":43,"p99":45,"max":46,"pending":16,"oldest_pending":3}},"warnings":[]}