BEECHES BESTRIDES CAMERAMEN CELEBS CHAPPED CHAPPING CHORTLE CHORTLED CHORTLES CHORTLING COERCION
GASMEN GOTCHAS GREATS HANDLEBAR ICEMEN ILLS LOATHSOME MELEES PALMTOPS PENTACLES PLAINSMEN POOPED
POOPING PRESSMEN SCRIPTING SIDEMEN SINGLED SINGLING SMARTEN SMARTENED SMARTENS THREATEN THREATENS
