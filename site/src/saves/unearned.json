{"trail":[],"entries":[{"world":"home","route":[]}],"passages":[],"crossing_count":0,"muddle":{"pedestals":[["clouds","kettle"],["toadstools","harp"],["reef","bellows"],["embers","shears"],["jungle","drum"],["lanterns","prism"],["crystal","telescope"],["moon","rake"],["autumn","kite"],["blossom","hat"],["sunflowers","boat"],["flood","hourglass"],["dunes","pencil"],["paper","basket"],["snow","sled"]],"held":"anchor","count":0,"perfect_count":30},"best":0}
