{"fallback_format":1,"saved_at":"2027-01-15T08:00:00.000Z","attempt_count":21,"features":[{"name":"tls","value":1,"prerequisites":[],"is_required":true},{"name":"gzip","value":40,"prerequisites":[],"is_required":false},{"name":"keep-alive","value":20,"prerequisites":[],"is_required":false},{"name":"pipelining","value":30,"prerequisites":["keep-alive"],"is_required":false},{"name":"ranges","value":10,"prerequisites":[],"is_required":false},{"name":"trailers","value":5,"prerequisites":[],"is_required":false},{"name":"h2","value":50,"prerequisites":[],"is_required":false},{"name":"early-hints","value":8,"prerequisites":["h2"],"is_required":false}],"options":{"first_wait":600,"longest_wait":86400,"report_timeout":10,"confirmations":2},"peers":{"peer":{"blames":[{"features":["gzip"],"combination":["tls","gzip"],"wait":600,"waited":121.5,"has_failed_retest":true,"last_attempt":17}],"search":{"stage":"narrowing","confirmations_left":2,"first_suspects":["trailers","early-hints","ranges","pipelining","keep-alive","h2"],"failing":["tls","keep-alive","pipelining","ranges","trailers","h2","early-hints"],"working":[["tls"],["tls","keep-alive","pipelining","h2"]],"has_stopgap":true},"status":{"up_since":18},"handout":{"first_number":21,"waited":1.5},"was_just_retested":true}}}
