// Works out how a pump and volunteers keep a swimming hole open in a frozen lake.
