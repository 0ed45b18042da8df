{"trail":[],"entries":[{"world":"home","route":[]},{"world":"jungle","route":[{"hoop":"gold","half":"low"}]},{"world":"lanterns","route":[{"hoop":"gold","half":"low"},{"hoop":"ruby","half":"low"}]},{"world":"autumn","route":[{"hoop":"gold","half":"low"},{"hoop":"ruby","half":"low"},{"hoop":"gold","half":"low"}]},{"world":"embers","route":[{"hoop":"gold","half":"low"},{"hoop":"ruby","half":"low"},{"hoop":"gold","half":"low"},{"hoop":"azure","half":"low"}]},{"world":"clouds","route":[{"hoop":"gold","half":"low"},{"hoop":"ruby","half":"low"},{"hoop":"gold","half":"low"},{"hoop":"azure","half":"low"},{"hoop":"gold","half":"low"}]},{"world":"toadstools","route":[{"hoop":"gold","half":"low"},{"hoop":"ruby","half":"low"},{"hoop":"gold","half":"low"},{"hoop":"azure","half":"low"},{"hoop":"gold","half":"low"},{"hoop":"ruby","half":"low"}]},{"world":"blossom","route":[{"hoop":"gold","half":"low"},{"hoop":"ruby","half":"low"},{"hoop":"gold","half":"low"},{"hoop":"azure","half":"low"},{"hoop":"gold","half":"low"},{"hoop":"ruby","half":"low"},{"hoop":"gold","half":"low"}]},{"world":"paper","route":[{"hoop":"gold","half":"low"},{"hoop":"ruby","half":"low"},{"hoop":"gold","half":"low"},{"hoop":"azure","half":"low"},{"hoop":"gold","half":"low"},{"hoop":"ruby","half":"low"},{"hoop":"gold","half":"low"},{"hoop":"azure","half":"low"}]},{"world":"dunes","route":[{"hoop":"gold","half":"low"},{"hoop":"ruby","half":"low"},{"hoop":"gold","half":"low"},{"hoop":"azure","half":"low"},{"hoop":"gold","half":"low"},{"hoop":"ruby","half":"low"},{"hoop":"gold","half":"low"},{"hoop":"azure","half":"low"},{"hoop":"gold","half":"low"}]},{"world":"sunflowers","route":[{"hoop":"gold","half":"low"},{"hoop":"ruby","half":"low"},{"hoop":"gold","half":"low"},{"hoop":"azure","half":"low"},{"hoop":"gold","half":"low"},{"hoop":"ruby","half":"low"},{"hoop":"gold","half":"low"},{"hoop":"azure","half":"low"},{"hoop":"gold","half":"low"},{"hoop":"ruby","half":"low"}]},{"world":"snow","route":[{"hoop":"gold","half":"low"},{"hoop":"ruby","half":"low"},{"hoop":"gold","half":"low"},{"hoop":"azure","half":"low"},{"hoop":"gold","half":"low"},{"hoop":"ruby","half":"low"},{"hoop":"gold","half":"low"},{"hoop":"azure","half":"low"},{"hoop":"gold","half":"low"},{"hoop":"ruby","half":"low"},{"hoop":"gold","half":"low"}]},{"world":"reef","route":[{"hoop":"gold","half":"low"},{"hoop":"ruby","half":"low"},{"hoop":"gold","half":"low"},{"hoop":"azure","half":"low"},{"hoop":"gold","half":"low"},{"hoop":"ruby","half":"low"},{"hoop":"gold","half":"low"},{"hoop":"azure","half":"low"},{"hoop":"gold","half":"low"},{"hoop":"ruby","half":"low"},{"hoop":"gold","half":"low"},{"hoop":"azure","half":"low"}]},{"world":"moon","route":[{"hoop":"gold","half":"low"},{"hoop":"ruby","half":"low"},{"hoop":"gold","half":"low"},{"hoop":"azure","half":"low"},{"hoop":"gold","half":"low"},{"hoop":"ruby","half":"low"},{"hoop":"gold","half":"low"},{"hoop":"azure","half":"low"},{"hoop":"gold","half":"low"},{"hoop":"ruby","half":"low"},{"hoop":"gold","half":"low"},{"hoop":"azure","half":"low"},{"hoop":"gold","half":"low"}]},{"world":"crystal","route":[{"hoop":"gold","half":"low"},{"hoop":"ruby","half":"low"},{"hoop":"gold","half":"low"},{"hoop":"azure","half":"low"},{"hoop":"gold","half":"low"},{"hoop":"ruby","half":"low"},{"hoop":"gold","half":"low"},{"hoop":"azure","half":"low"},{"hoop":"gold","half":"low"},{"hoop":"ruby","half":"low"},{"hoop":"gold","half":"low"},{"hoop":"azure","half":"low"},{"hoop":"gold","half":"low"},{"hoop":"ruby","half":"low"}]},{"world":"flood","route":[{"hoop":"azure","half":"low"}]}],"passages":[{"from":"home","opening":{"hoop":"gold","half":"low"}},{"from":"jungle","opening":{"hoop":"ruby","half":"low"}},{"from":"lanterns","opening":{"hoop":"gold","half":"low"}},{"from":"autumn","opening":{"hoop":"azure","half":"low"}},{"from":"embers","opening":{"hoop":"gold","half":"low"}},{"from":"clouds","opening":{"hoop":"ruby","half":"low"}},{"from":"toadstools","opening":{"hoop":"gold","half":"low"}},{"from":"blossom","opening":{"hoop":"azure","half":"low"}},{"from":"paper","opening":{"hoop":"gold","half":"low"}},{"from":"dunes","opening":{"hoop":"ruby","half":"low"}},{"from":"sunflowers","opening":{"hoop":"gold","half":"low"}},{"from":"snow","opening":{"hoop":"azure","half":"low"}},{"from":"reef","opening":{"hoop":"gold","half":"low"}},{"from":"moon","opening":{"hoop":"ruby","half":"low"}},{"from":"crystal","opening":{"hoop":"gold","half":"low"}},{"from":"flood","opening":{"hoop":"azure","half":"low"}}],"crossing_count":16,"finished_in":16}
