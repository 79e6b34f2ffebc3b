{"id":"01a2f0a1-0751-7ca9-84a4-e57c431c03a6","name":"baseline","status":"finished","scenario":{"steps":600,"arrivals":{"rate":4.000,"bursts":[{"start":30,"length":20,"extra_rate":16.000,"period":200}]},"stages":[{"name":"parse","service_rate":15.000,"capacity":200,"high_watermark":160,"low_watermark":80},{"name":"store","service_rate":6.500,"capacity":100,"high_watermark":80,"low_watermark":30}]},"summary":{"arrived":3360,"finished":3344,"source":{"final_backlog":0,"peak_backlog":108,"pauses":{"count":9,"steps":102}},"stages":[{"name":"parse","peak_depth":177,"mean_depth":51.60,"final_depth":4,"final_in_service":4,"pauses":{"count":18,"steps":162}},{"name":"store","peak_depth":88,"mean_depth":34.29,"final_depth":4,"final_in_service":4,"pauses":{"count":0,"steps":0}}]},"warnings":[]}
